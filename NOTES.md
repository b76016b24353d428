# Notes

## Open questions about the spec
- **Is the advised wait enough when a table is full?** The spec makes no exception, but the server
  does: the retry can get `busy` even if nobody spent meanwhile. A rule may be at `max_owners`, or
  refusals, including this one, may hold the last places for verdicts. Keeping the promise would take
  a wait that also runs until there's a place, and a separate table for refusals.
- **May one user's refusals shut everyone out?** Today they can, since each is remembered and all
  callers share `max_remembered`. With a `retry_window` of `1m`, 17,000 refusals a second fill it, and
  then every new request gets `busy`. The default window takes 200,000 a second. With a separate table
  for refusals, only those who are over a budget would get `busy`, but it would take more memory.
- **Should budgets survive a restart?** The spec doesn't ask for saved data, so there is none. A
  restart refills every budget, even a monthly one, and forgets verdicts and counts. Rules are only
  read at startup, so changing one has the same effect. SIGHUP doesn't reload them: it ends the server.
- **Who may ask?** The spec names no sign-in, so anyone who can reach the port can spend any budget.
  It belongs on a private network.
- **Can two application servers use the same id?** Not here. If they do, within one window, the second
  gets `id_in_use`, or if it asks the same thing, the first one's verdict at no cost. Counting the
  sender's address as part of the id would stop that, but charge a retransmission from a new address.
- **Does the retry window run while the server is stalled?** It does, since a datagram is timed when
  it's read. A retransmission that's sent in time, but waits out the window in the socket, is charged
  again. So set `retry_window` to cover the longest pause as well as the last retransmission.
- **Should resets follow the machine's clock?** The server reads the date once, at startup, and counts
  from there, so that setting the clock can't refill a budget or spoil a wait. But if the date was
  wrong at startup, every reset is off by that much until a restart.
- **Is a retry after the advised wait a retransmission?** Not here: it needs a new id. The same id
  gets the original refusal for as long as the retry window lasts.
- **What if no wait is enough?** A cost above a budget's whole limit is refused with the wait `never`.
- **Which budget is the tightest?** For a refusal, the one with the longest wait. Otherwise, the one
  with the fewest units left.

## Rules that must always hold
1. Nobody gets more than a budget allows, and nobody is refused while all of their budgets have room.
2. A request is charged to all of its budgets or to none, and never to anyone else's.
3. A retransmission within the retry window gets the original verdict, and costs nothing more.
4. Waiting the advised time is enough if nobody else spends meanwhile, and no shorter wait is. The one
   exception is `busy`, which is the first question above.
5. A trial rule counts what it would have refused, and never blocks anyone.
6. No datagram stops the server, and no flood makes it forget what was spent or answered.
7. An owner whose budget is full again never keeps another from a place in that rule.

## Other rules that a user would notice
- A tie for the tightest budget goes to the earlier rule in the file.
- A budget starts full, and unused units never build up beyond its limit.
- A week begins on Monday.
- A cost of 0 is never refused, so it shows what's left.
- The server believes the team that a request names. A user's name is global, so a user who acts for
  two teams has one user budget. Names are compared byte for byte.
- A trial budget is charged only for an allowed request that fits it. Trial rules don't affect one
  another.
- The retry window runs from the original verdict, and a retransmission doesn't extend it. After it,
  the same datagram is a new request.
- A retransmitted refusal repeats the original wait, which by then is longer than it needs to be.
- Errors aren't remembered, and neither they nor retransmissions are counted in `stats`.
- A request that's over a budget gets its refusal, and not `busy`, even if a rule is at `max_owners`.
- A datagram gets no reply if it's over 2,048 bytes, or doesn't begin with a command and a valid id.
