# Notes

## Open questions about the spec
- **Should budgets survive a restart?** The spec doesn't ask for saved data, so there is none. A
  restart refills every budget, even a monthly one, and forgets verdicts and counts. Rules are only
  read at startup, so changing one has the same effect.
- **Who may ask?** The spec names no sign-in, so anyone who can reach the port can spend any budget.
  It belongs on a private network.
- **Is a retry after the advised wait a retransmission?** Not here: it needs a new id. The same id
  gets the original refusal for as long as the retry window lasts.
- **What if no wait is enough?** A cost above a budget's whole limit is refused with the wait `never`.
- **Which budget is the tightest?** For a refusal, the one with the longest wait. Otherwise, the one
  with the fewest units left.

## Rules that must always hold
1. Nobody gets more than a budget allows, and nobody is refused while all of their budgets have room.
2. A request is charged to all of its budgets or to none, and never to anyone else's.
3. A retransmission within the retry window gets the original verdict, and costs nothing more.
4. Waiting the advised time is enough if nobody else spends meanwhile, and no shorter wait is.
5. A trial rule counts what it would have refused, and never blocks anyone.
6. No datagram stops the server, and no flood makes it forget what was spent or answered.
