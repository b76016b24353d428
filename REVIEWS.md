# Reviews

## 2027-01-07, at 7babbf5
**No bug found.**

### What was tried
All on the built server, except the wrong date, which ran on a simulated clock.
- Odd, malformed and oversized datagrams, the largest costs and limits, and 32 odd files of rules.
- 72,000 random steps with tiny tables and trial rules, among them 2,800 kills, stops and reloads.
  Half used budgets that don't refill during the run, and matched a model written for this review.
  The rest refilled within milliseconds, and every restart accepted its saved data.
- Advised waits on the real clock, one of them across a kill and a reset, and the dates of resets.
- Rules replaced by a rename, a link or a swapped folder. DIR behind a link, shared by two servers, and
  removed, moved, replaced or emptied while in use. Two servers on one port.
- Each saved file removed, and cut, zeroed or changed at every third byte, after a stop and a kill.
- SIGHUP and SIGTERM during a flood. A snapshot that fails, and then a log that can't grow.
- A million owners under each of up to 32 rules (20 with `--data`), with reloads under load.

### For the owner to decide
README.md or NOTES.md names each of these gaps, so none counts as a bug. But each could hurt a user.

1. **Should one start with a date that's too late spoil every later reset?** The rule was 100 a day. The
   server was started once with the date 30 hours ahead, and then with the right date. Six days and
   three restarts later, the budget still reset at 18:00 UTC. A caller who was told to wait 9 hours, and
   did so while the server was down, was then told to wait 9 hours again. README.md says that this
   lasts until the real date has caught up, but the date only gains while the server is down. So in
   practice the cure is to remove DIR, which refills every budget.
2. **Should a reload's own pause use up the retry window?** There were four monthly rules per user,
   999,000 users and the default window of 5 s. `check k ann t x 10` got `left=90`. The four limits were
   raised from 100 to 101, and the same datagram was sent 0.2 s after SIGHUP. It got `left=81` 6 s later,
   so it was charged twice. The pause that README.md gives is for each changed rule: 20 rules took
   about 40 s, and 32 took 71 s, with no replies meanwhile.
3. **Should free requests be able to shut everyone out?** With a `retry_window` of `1m`, one caller sent
   a million checks in 5 s, for an action that no rule covers. Another user, whose budget was full, then
   got `busy`. No budget slows such a caller.
4. **Should a rule that's left out by mistake be forgotten at once?** A team had spent all 100 of its
   monthly budget. After a reload with `{"rules":[]}`, and another with the right file, it had 100 again.
5. **Should a log that has lost its end start without a word?** Three requests each spent 10 of 100, and
   the server was killed. With its log cut just after the first, it started with `left=90` and logged
   nothing. Most other cuts were logged. After SIGTERM, every cut was refused as damage.

### What's called proved
These slips were made together in a scratch copy, and `stet prove` still passed all 150 claims. The
program has none of them. README.md now lists these jobs as only tested.
- A reload treats a rule as new if anything in it has changed, so changing a limit refills it.
- With `--data`, the server runs the loop that saves nothing, or reloads without saving.
- Only the first record of a batch is written to the log.
- A server without `--data` starts with just the first rule of its file.
- A refusal says `wait_ms=0` in place of `never`, or has `limit=- full_ms=-` though it names a budget.

## 2027-01-07, at b4a801c
**Three bugs found,** all with `--data`. Each needs something unusual: a wrong date, a disk error, or
a flood of long names.

### What was tried
This review looked where the one above didn't. All of it ran on the built server, except the wrong
date, which ran `main` on a simulated clock.
- A kill, an I/O error and a full disk at each write, sync and truncation of a first start, a restart
  and a stop, and the two errors at each step of a snapshot under load. None lost or repeated a charge.
- Syncs that fail for up to 1.5 s, alone and during a reload. A disk slowed to 30 MB a second, also
  while restarting on 1.2 GB. A freeze of 70 s in a flood.
- DIR's size under floods of up to 100 s. Signals during a slow start, and during floods of junk.
- With a million owners: the clock after a slow start or reload, removing a rule, and lowering its tables.
- The build from before `show_limits`, in both directions. Odd and nested DIRs, IPv6, names with Unicode
  spaces through restarts, 300,000 actions, and 60,000 rules (10 s to reload, 30 s to restart).

### Bugs
1. **Correcting a date that was too early gives spending back, and charges a retransmission again.**
   - Input: the one rule is `u`, per user, with a limit of 10 that refills in `1h`, and `retry_window`
     is `1m`. Stop the server for 2 hours, and start it with the date 3 hours early, so before the last
     saved time. `check f1 ann t x 10` is allowed. Put the date right. `check f2 ann t x 10` is refused
     for an hour. At once, stop the server with SIGTERM and start it. Send `check f3 ann t x 0`, the
     datagram of f1, and `check f4 ann t x 0`.
   - Right: f3 gets `left=0`, and f1 costs nothing, since the restart took under 0.2 s. That's what
     happens if the date is right throughout. Rule 10 in NOTES.md says that no stop gives back what was
     spent or charges a retransmission again, and README.md says of a date that's too early, "Nothing
     is given back". It warns only of a date that's too late, and this one never was.
   - Seen: f3 got `left=10`, f1 was allowed as a new request, and f4 got `left=0`. So ann was allowed 20
     units within a second.
2. **One failed sync stops the server, if it meets a reload.**
   - Input: the one rule is `plan`, per team, with a limit of 100 a month. Make the next sync fail once,
     by `strace -f -p PID -e inject=fdatasync:error=EIO:when=1`. Send `check b ann red x 1`, and 10 ms
     later SIGHUP, with the rules unchanged. It also happens if the reload's own sync fails, and a
     request comes just after it.
   - Right: the request is allowed, the reload is announced, and the server carries on. NOTES.md says
     that a sync that fails is tried again for a second before the server gives up. With only the
     request, or only the reload, it does outlast syncs that fail for 0.8 s.
   - Seen: within 30 ms, it printed `verdicts: data: saving failed: it's busy` and exited with 1, in
     three runs of three. Nothing was lost, but nobody is answered until it's started again.
3. **Under heavy load, DIR outgrows the size that README.md gives.**
   - Input: the one rule is `plan`, per team, with a limit of 10^12 a month, and the window is the default.
     For a minute, keep 500 checks in flight for one team, with new ids, and ids and names of 255 bytes.
     The server answered 36,000 a second, so at most about 240 MB was held.
   - Right: README.md says about twice what's held, and room for one more copy while a snapshot is
     written. That's about 480 MB and 720 MB. An operator would size the disk by it, and a full disk
     stops the server.
   - Seen: 705 MB between snapshots and 1,170 MB during them, in two runs of two. It grew no further.
     With 36-byte ids and names, DIR kept close to what README.md says.

### For the owner to decide
README.md or NOTES.md describes each of these, so none counts as a bug. But each could hurt a user.
The numbers go on from the review above.

6. **Should one caller be able to shut out every new user for a month?** The rule was 100 a month per
   user, with the default sizes. One caller spent 1 for each of a million made-up users, in 26 s. Then
   `check n1 ann t x 1` got `busy`, though her budget was full, and still did after a restart. Unlike
   gap 3, this lasts until the reset. Raising `max_owners` cured it.
7. **Should a mistyped steady limit forgive what was spent?** A user had spent all of 1000, which refills
   in `30d`. After a reload with a limit of 100, and another with 1000, she had 900 again.
8. **Should frequent changes to a limit stop a budget from refilling?** Each change drops the part of a
   unit that has come back. A user emptied a budget of 10 that refills in `10s`, and the limit was then
   switched between 10 and 11 twice a second. After 20 s she still had `left=0`. By the same rule, 10 a
   day would never refill under a script that adjusts the limit every hour.
