# Reviews

## 2027-01-07, at 7babbf5
**No bug found.**

### What was tried
All on the built server, except the wrong date, which ran on a simulated clock.
- Odd, malformed and oversized datagrams, the largest costs and limits, and 32 odd files of rules.
- 72,000 random steps with tiny tables and trial rules, among them 2,800 kills, stops and reloads.
  Half used budgets that don't refill during the run, and matched a model written for this review.
  The rest refilled within milliseconds, and every restart accepted its saved data.
- Advised waits on the real clock, one of them across a kill and a reset, and the dates of resets.
- Rules replaced by a rename, a link or a swapped folder. DIR behind a link, shared by two servers, and
  removed, moved, replaced or emptied while in use. Two servers on one port.
- Each saved file removed, and cut, zeroed or changed at every third byte, after a stop and a kill.
- SIGHUP and SIGTERM during a flood. A snapshot that fails, and then a log that can't grow.
- A million owners under each of up to 32 rules (20 with `--data`), with reloads under load.

### For the owner to decide
README.md or NOTES.md names each of these gaps, so none counts as a bug. But each could hurt a user.

1. **Should one start with a date that's too late spoil every later reset?** The rule was 100 a day. The
   server was started once with the date 30 hours ahead, and then with the right date. Six days and
   three restarts later, the budget still reset at 18:00 UTC. A caller who was told to wait 9 hours, and
   did so while the server was down, was then told to wait 9 hours again. README.md says that this
   lasts until the real date has caught up, but the date only gains while the server is down. So in
   practice the cure is to remove DIR, which refills every budget.
2. **Should a reload's own pause use up the retry window?** There were four monthly rules per user,
   999,000 users and the default window of 5 s. `check k ann t x 10` got `left=90`. The four limits were
   raised from 100 to 101, and the same datagram was sent 0.2 s after SIGHUP. It got `left=81` 6 s later,
   so it was charged twice. The pause that README.md gives is for each changed rule: 20 rules took
   about 40 s, and 32 took 71 s, with no replies meanwhile.
3. **Should free requests be able to shut everyone out?** With a `retry_window` of `1m`, one caller sent
   a million checks in 5 s, for an action that no rule covers. Another user, whose budget was full, then
   got `busy`. No budget slows such a caller.
4. **Should a rule that's left out by mistake be forgotten at once?** A team had spent all 100 of its
   monthly budget. After a reload with `{"rules":[]}`, and another with the right file, it had 100 again.
5. **Should a log that has lost its end start without a word?** Three requests each spent 10 of 100, and
   the server was killed. With its log cut just after the first, it started with `left=90` and logged
   nothing. Most other cuts were logged. After SIGTERM, every cut was refused as damage.

### What's called proved
These slips were made together in a scratch copy, and `stet prove` still passed all 150 claims. The
program has none of them. README.md now lists these jobs as only tested.
- A reload treats a rule as new if anything in it has changed, so changing a limit refills it.
- With `--data`, the server runs the loop that saves nothing, or reloads without saving.
- Only the first record of a batch is written to the log.
- A server without `--data` starts with just the first rule of its file.
- A refusal says `wait_ms=0` in place of `never`, or has `limit=- full_ms=-` though it names a budget.
