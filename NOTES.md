# Notes

## Open questions about the spec
- **Should budgets survive a restart?** The spec doesn't ask for saved data, so there is none. A
  restart refills every budget, even a monthly one, and forgets verdicts and counts. Rules are only
  read at startup, so changing one has the same effect.
- **Who may ask?** The spec names no sign-in, so anyone who can reach the port can spend any budget.
  It belongs on a private network.
- **Is a retry after the advised wait a retransmission?** Not here: it needs a new id. The same id
  gets the original refusal for as long as the retry window lasts.
- **Is the advised wait enough when a table is full?** It's enough for the budgets, but the retry can
  still get `busy`, even if nobody spent meanwhile: the table may have been full already, or the
  refusal itself may hold the last place for a verdict. The other ways out are to forget something
  early or to let memory grow without limit.
- **What if no wait is enough?** A cost above a budget's whole limit is refused with the wait `never`.
- **Which budget is the tightest?** For a refusal, the one with the longest wait. Otherwise, the one
  with the fewest units left.

## Rules that must always hold
1. Nobody gets more than a budget allows, and nobody is refused while all of their budgets have room.
2. A request is charged to all of its budgets or to none, and never to anyone else's.
3. A retransmission within the retry window gets the original verdict, and costs nothing more.
4. Waiting the advised time is enough if nobody else spends meanwhile, and no shorter wait is.
5. A trial rule counts what it would have refused, and never blocks anyone.
6. No datagram stops the server, and no flood makes it forget what was spent or answered.

## Other rules that a user would notice
- A tie for the tightest budget goes to the earlier rule in the file.
- A budget starts full, and unused units never build up beyond its limit.
- A week begins on Monday.
- A cost of 0 is never refused, so it shows what's left.
- The server believes the team that a request names. A user's name is global, so a user who acts for
  two teams has one user budget. Names are compared byte for byte.
- A trial budget is charged only for an allowed request that fits it. Trial rules don't affect one
  another.
- The retry window runs from the original verdict, and a retransmission doesn't extend it. After it,
  the same datagram is a new request.
- A retransmitted refusal repeats the original wait, which by then is longer than it needs to be.
- Errors aren't remembered, and neither they nor retransmissions are counted in `stats`.
- A request that's over a budget gets its refusal, and not `busy`, even if a rule is at `max_owners`.
- A datagram gets no reply if it's over 2,048 bytes, or doesn't begin with a command and a valid id.
- The server reads the date once, at startup, and counts from there. Setting the machine's clock
  moves no reset until a restart.
