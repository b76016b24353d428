# Notes

## Open questions about the spec
None.

## Rules that must always hold
1. Nobody gets more than a budget allows, and nobody is refused while all of their budgets have room.
2. A request is charged to all of its budgets or to none, and never to anyone else's.
3. A retransmission within the retry window gets the original verdict, allowed or refused, and costs
   nothing more.
4. Waiting the advised time is enough if nobody else spends meanwhile, and no shorter wait is. A wait
   speaks of budgets only: the retry can still get `busy` when the allowed verdicts or a rule's owners
   really are full, but never because of refusals. It outlasts a change of rules, unless that alters
   the request's enforced budgets.
5. A trial rule counts what it would have refused, and never blocks anyone.
6. No datagram stops the server, and no flood makes it forget what was spent or answered.
7. An owner whose budget is full again never keeps another from a place in that rule.
8. No number of refusals, from anyone, makes a request that fits its budgets get `busy`.
9. No verdict gets a place while `max_remembered` of its kind are held, and no owner does while its
   rule has `max_owners`. More are only ever held because one of those was lowered.
10. With `--data`, a verdict is sent only once it would survive a kill or a power cut. No stop or crash
    gives back what an allowed request spent, or charges a retransmission within its window again.
11. Even a request that a crash left unanswered is charged to all of its budgets, with its verdict
    remembered, or to none.
12. The server never starts afresh over damaged data.
13. A change of rules takes effect whole, between two requests, and never changes the budgets of a rule
    that it leaves as it was.
14. If nobody spends from the named budget and its rule is unchanged, all of its limit is left
    `full_ms` after the verdict was given, and no sooner.
15. `show_limits` never changes who is allowed, what is charged or counted, or a reply's `budget`,
    `left` and `wait_ms`.
16. A sync that succeeds within its second of retries never stops the server, whatever else it's doing.
17. No reload makes a retransmission that arrived within its window cost anything.
18. Changing only a steady rule's limit never takes back any part of a unit that has refilled.

## Other rules that a user would notice
The owner has settled these:
- Allowed verdicts and refusals each have `max_remembered` places, and neither kind ever takes one
  from the other. So a request that's over a budget gets `busy` only if the refusals are full.
- Both kinds share one set of ids. A retransmission gets its verdict, and a different request with its
  id gets `id_in_use`, however full either kind is.
- A retry after the advised wait needs a new id, and ids must be unique across all application
  servers. If two use the same one within a window, the second gets `id_in_use`, or if it asks the
  same thing, the first one's verdict at no cost.
- The retry window runs while the server is stalled, since a datagram is timed when it's read. Only a
  reload's pause is added to it, and no more than that.
- There is no sign-in, so anyone who can reach the port can spend any budget.
- The date is read once, at startup. Setting the clock later changes nothing, and if the date was
  wrong, every reset is off by that much until a restart. With `--data`, a date that's before the last
  saved time is ignored, and the clock carries on from that time.
- If the machine's date had already been put forward by the last save or stop, that jump isn't time
  down. It refills no steady budget and ends no window, but resets still fall by the date at startup.
- A cost above a budget's whole limit is refused with the wait `never`.
- For a refusal, the tightest budget is the one with the longest wait. Otherwise it's the one with the
  fewest units left.
- Without `--data`, a restart refills every budget, and forgets verdicts and counts. With it, the server
  answers as if it had been idle meanwhile. Its folder's size follows what is held, and what's logged
  during a snapshot. It never slows its answers to keep the folder small.
- If the folder is unusable, damaged or in use, or saving fails, the server says why and exits with 1.
  A last write that was cut short isn't damage.
- A snapshot that fails while the server is answering is logged and tried again, and doesn't stop it.
  Every verdict is still in the log.
- SIGHUP reads the rules again, and a bad or missing file changes nothing. Starting on saved data with
  other rules makes the same change.
- A rule with the same `name` and `per` keeps its counts and what each owner has used, trial or not. An
  added rule starts full, and a removed one is forgotten.
- If a kept rule's limit or refill changes, each owner has the new limit less what they had used, or 0.
  That's exact if a steady rule keeps its `refills_in`, and is otherwise rounded up. It comes back by
  the new refill, counted from the change. A scheduled budget remembers use beyond its limit until its
  reset, and a steady one doesn't.
- A remembered verdict keeps its reply and the window that it was given with, whatever the rules become.
- With `show_limits`, a verdict also gives the named budget's `limit`, and its `full_ms` after any
  charge. That's 0 whenever `left` equals `limit`, even if a limit of 0 hides use that's remembered.

And these are the program's own choices:
- A tie for the tightest budget goes to the earlier rule in the file.
- A budget starts full, and unused units never build up beyond its limit.
- A week begins on Monday.
- A cost of 0 is never refused, so it shows what's left.
- The server believes the team that a request names. A user's name is global, so a user who acts for
  two teams has one user budget. Names are compared byte for byte.
- A trial budget is charged only for an allowed request that fits it. Trial rules don't affect one
  another.
- The retry window runs from the original verdict, and a retransmission doesn't extend it. After it,
  the same datagram is a new request.
- A retransmission repeats the original `wait_ms` and `full_ms`, which by then are longer than they
  need to be. It has `limit` and `full_ms` just if the original did, whatever `show_limits` is now.
- Errors aren't remembered, and neither they nor retransmissions are counted in `stats`.
- A request that's over a budget gets its refusal, and not `busy`, even if a rule is at `max_owners`.
- A datagram gets no reply if it's over 2,048 bytes, or doesn't begin with a command and a valid id.
- Sending several SIGHUPs at once may cause just one reload, of the file as it then is.
- The pause for a bad file of rules is added to windows too. A change of rules at startup isn't a
  reload, so windows run during it.
- What a pause adds to a window is for the datagrams that were waiting. A crash drops those, and takes
  back what was added since the last snapshot.
- A server that can't listen leaves the saved rules as they were.
- A stop saves its time, and so does each snapshot.
- A sync that fails is tried again for a second before the server gives up, even at a start or a stop.
- Saved requests that wouldn't get their saved verdicts again count as damage. So stop the server
  with SIGTERM, which leaves only a snapshot, before an upgrade that changes how it decides.
