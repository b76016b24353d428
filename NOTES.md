# Notes

## Open questions about the spec
None.

## Rules that must always hold
1. Nobody gets more than a budget allows, and nobody is refused while all of their budgets have room.
2. A request is charged to all of its budgets or to none, and never to anyone else's. Even one that a
   crash left unanswered is either charged with its verdict remembered, or not charged at all.
3. A retransmission within the retry window gets the original verdict, allowed or refused, and costs
   nothing more. That holds if it has to wait for a reload, and with `--data`, through any stop or crash.
4. Waiting the advised time is enough if nobody else spends meanwhile, and no shorter wait is. A wait
   speaks of budgets only, so the retry can still get `busy`. It outlasts a change of rules, unless that
   alters the request's enforced budgets.
5. A trial rule counts what it would have refused, and never blocks anyone.
6. No datagram stops the server, and no flood makes it forget what was spent or answered.
7. A request gets `busy` only if its own kind of verdict, allowed or refused, or a rule's owners really
   are full. So no number of refusals shuts out a request that fits its budgets, and an owner whose
   budget is full again never keeps another from a place.
8. No verdict gets a place while `max_remembered` of its kind are held, and no owner does while its
   rule has `max_owners`. More are only ever held because one of those was lowered.
9. With `--data`, a verdict is sent only once it would survive a kill or a power cut. No stop or crash
   gives back what an allowed request spent.
10. The server never starts afresh over damaged data.
11. A sync that fails is tried again for a second. If it then succeeds, it never stops the server, even
    during a reload, a start or a stop.
12. A change of rules takes effect whole, between two requests, and never changes the budgets of a rule
    whose limit and refill it leaves as they were. Changing only a steady rule's limit never takes back
    any part of a unit that has refilled.
13. If nobody spends from the named budget and its rule is unchanged, all of its limit is left
    `full_ms` after the verdict was given, and no sooner.
14. `show_limits` never changes who is allowed, what is charged or counted, or a reply's `budget`,
    `left` and `wait_ms`.

## Other rules that a user would notice
The owner has settled these:
- Allowed verdicts and refusals share one set of ids. A retransmission gets its verdict, and a different
  request with its id gets `id_in_use`, however full either kind is.
- A retransmission is known by its id and its request, and not by its sender. So if two servers ask the
  same thing with the same id, the second gets the first one's verdict at no cost.
- A reload adds its pause to each window that was open, and no more than that.
- A new limit or refill rounds what was used up to whole units, unless a steady rule keeps its
  `refills_in`.
- `full_ms` is 0 whenever `left` equals `limit`, even if a limit of 0 hides use that's remembered.
- The server never slows its answers to keep DIR small.

And these are the program's own choices:
- A tie for the tightest budget goes to the earlier rule in the file.
- A budget starts full, and unused units never build up beyond its limit.
- A week begins on Monday.
- A cost of 0 is never refused, so it shows what's left.
- The server believes the team that a request names. A user's name is global, so a user who acts for
  two teams has one user budget. Names are compared byte for byte.
- A trial budget is charged only for an allowed request that fits it. Trial rules don't affect one
  another.
- The retry window runs from the original verdict, and a retransmission doesn't extend it.
- Errors aren't remembered, and neither they nor retransmissions are counted in `stats`.
- A request that's over a budget gets its refusal, and not `busy`, even if a rule is at `max_owners`.
- Sending several SIGHUPs at once may cause just one reload, of the file as it then is.
- The pause for a bad file of rules is added to windows too. A change of rules at startup isn't a
  reload, so windows run during it.
- What a pause adds to a window is for the datagrams that were waiting. A crash drops those, and takes
  back what was added since the last snapshot.
- A server that can't listen leaves the saved rules as they were.
- A new verdict, a reload and a snapshot each save the time, and how far the date has jumped. A
  retransmission, an error and `stats` save nothing.
- Besides at a start, at a stop and on a timer, a snapshot is taken once DIR's contents have doubled in
  size and grown by 4 MB.
- Saved requests that wouldn't get their saved verdicts again count as damage. A stop by SIGTERM leaves
  only a snapshot, so a build that decides differently can still open that.
