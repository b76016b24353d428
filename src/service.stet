// All of the server's state, and the reply to each datagram.
part records, runs, showing

import ./config { Config }
import ./limiter { Changes, Limiter, a_sweep_changes_no_verdict, have_distinct_names }
import ./protocol { Problem }
import ./recent { Recent }
import ./units { Instant, Name }
import ./verdict { Kind, Limits, Request, Verdict }

pub type Service { limiter: Limiter, recent: Recent, show_limits: Bool }

data Decision { verdict: Verdict, limits: Limits }

// How tasks share the one Service. They only switch at a wait, and these calls don't wait, so none
// can interleave with another. Without `--data`, that's enough. With it, a task waits for the disk
// after its change, so it also holds a turn (`storage.in_turn`), which keeps any other request,
// reload or snapshot from getting between the change and its record.
pub shared port State = Service {
  answer,
  answer_and_record,
  reload,
  skip,
  lengthen_windows,
  sweep,
  snapshot,
}

pub fn Service.new(config: Config) -> Service {
  Service {
    limiter: Limiter.new(config.rules),
    recent: Recent.new(config.retry_window, config.max_remembered),
    show_limits: config.show_limits,
  }
}

// The rules and settings that are in force.
pub fn Service.config(self) -> Config {
  Config {
    rules: @limiter.ledgers.map(ledger => ledger.rule),
    retry_window: @recent.window,
    max_remembered: @recent.capacity,
    show_limits: @show_limits,
  }
}

// Takes up a new file of rules.
pub fn Service.reload(edit self, config: Config, now: Instant) -> Changes {
  claim if have_distinct_names(config.rules) {
    @limiter.has_changed(old @limiter, config.rules, now)
  }

  claim @show_limits == config.show_limits

  // Remembered verdicts keep their replies and their windows.
  claim @recent.window == config.retry_window and @recent.capacity == config.max_remembered
  claim every id: Text {
    every at: Instant { @recent.find(id, at) == (old @recent).find(id, at) }
  }

  @show_limits = config.show_limits
  @recent.set_window_and_capacity(config.retry_window, config.max_remembered)
  @limiter.change_rules(config.rules, now)
}

// The time from `from` to `to` doesn't count against any retry window. This needs no record, since
// it's for the datagrams that are waiting, and a crash drops those.
pub fn Service.lengthen_windows(edit self, from: Instant, to: Instant) {
  claim @recent.is_lengthened(old @recent, from, to)
  claim identical(self, Service { ..old self, recent: @recent })

  @recent.lengthen_windows(from, to)
}

// The clock has jumped from `from` to `to`, with no time passing. Resets fall, but no steady budget
// refills and no window ends.
pub fn Service.skip(edit self, from: Instant, to: Instant) {
  claim @limiter.has_skipped(old @limiter, from, to)
  claim @recent.is_lengthened(old @recent, from, to)

  @limiter.skip(from, to)
  @recent.lengthen_windows(from, to)
}

// Frees a little of what's no longer needed, or as much as it takes to make a place in each table.
pub fn Service.sweep(edit self, now: Instant) {
  claim @is_swept(old self, now)

  @recent.forget_expired(now)
  @limiter.forget_full_meters(now)
}

// The kind of place that a new request's verdict needs.
spec fn Service.kind_for(self, request: Request, now: Instant) -> Kind {
  if @limiter.has_room_for(request, now) { :allowed } else { :refused }
}

// Whether a new request needs room in a table that has none.
spec fn Service.is_busy_for(self, request: Request, now: Instant) -> Bool {
  not @recent.has_room(@kind_for(request, now)) or @limiter.is_busy_for(request, now)
}

// Whether this is `before` with nothing done to it but a sweep.
spec fn Service.is_swept(self, before: Service, now: Instant) -> Bool {
  @limiter.is_swept(before.limiter, now)
    and @recent.agrees_with(before.recent, now, except_id: none)
}

// Whether `limits` is what the setting calls for, beside a verdict that has just been settled.
spec fn Service.shows(
  self,
  limits: Limits,
  verdict: Verdict,
  request: Request,
  now: Instant,
) -> Bool {
  if @show_limits { @limiter.has_limits(limits, verdict, request, now) } else { limits is :hidden }
}

// Whether this is `before` after a sweep and a new request, and `verdict` is the right one for it.
spec fn Service.has_decided(
  self,
  before: Service,
  id: Name,
  request: Request,
  verdict: Verdict,
  now: Instant,
) -> Bool {
  // The verdict is judged by the budgets as they were before the sweep.
  verdict.is_allowed() == before.limiter.has_room_for(request, now)
    and before.limiter.is_described_by(verdict, request, now)
    and (verdict.is_allowed() or @limiter.keeps_promise(verdict, request, now))
    and @recent.find(id, now) is some(kept)
    and @shows(kept.limits, verdict, request, now)
    and @recent.holds(id, request, verdict, kept.limits, now)
    and @recent.agrees_with(before.recent, now, except_id: id)
    and any swept: Limiter {
      swept.is_swept(before.limiter, now)
        and @limiter.has_settled(swept, request, verdict, now)
        and @limiter.has_recorded(swept, request, verdict, now)
    }
}

// Returns none for a datagram that gets no reply.
pub fn Service.answer(edit self, datagram: [u8], now: Instant) -> Text? {
  // No datagram makes the server forget or change a verdict before its retry window ends.
  claim @recent.keeps_all_of(old @recent, now)

  claim @show_limits == old @show_limits
  claim if protocol.parse(datagram) returns none { result is none and identical(self, old self) }

  // Only a new request's verdict charges or counts anything.
  claim if protocol.parse(datagram) returns some(message) {
    id = message.id
    match message.command {
      :check(request) => if (old @recent).find(id, now) is some(original) {
        @is_swept(old self, now)
          and result
            == if original.request == request {
              protocol.verdict_reply(id, original.verdict, original.limits)
            } else {
              protocol.error_reply(id, :id_in_use)
            }
      } else if @recent.find(id, now) is some(new) {
        @has_decided(old self, id, request, new.verdict, now)
          and result == protocol.verdict_reply(id, new.verdict, new.limits)
      } else {
        @is_swept(old self, now)
          and result == protocol.error_reply(id, :busy)
          and ((old @recent).is_full_at((old self).kind_for(request, now), now)
            or @limiter.is_busy_for(request, now))
      }
      :stats(rule) => @is_swept(old self, now)
        and result == match @limiter.counts(rule) {
          some(counts) => protocol.counts_reply(id, counts)
          none => protocol.error_reply(id, :unknown_rule)
        }
      :malformed => @is_swept(old self, now) and result == protocol.error_reply(id, :bad_request)
    }
  }

  // An owner whose budget is full again never keeps a request from getting a verdict.
  claim if protocol.parse(datagram) returns some(message) and message.command is :check(request) {
    @recent.find(message.id, now) is not none
      or (old @recent).is_full_at((old self).kind_for(request, now), now)
      or (old @limiter).is_crowded_for(request, now)
  }

  // Nor do they keep a trial rule from tracking one.
  claim every i, ledger in old @limiter.ledgers {
    @limiter.ledgers[i].counts.untracked == ledger.counts.untracked or ledger.is_crowded_at(now)
  }

  // No datagram takes a table past `max_remembered` or `max_owners`.
  claim @recent.has_kept_to_capacity(old @recent)
  claim every i, ledger in old @limiter.ledgers {
    @limiter.ledgers[i].has_kept_to_max_owners(ledger)
  }

  // Only a new request's verdict takes a place, which is of its own kind, and was free.
  claim if protocol.parse(datagram) returns some(message) {
    if message.command is :check(_)
        and (old @recent).find(message.id, now) is none
        and @recent.find(message.id, now) is some(new) {
      @recent.has_taken(old @recent, new.verdict.kind(), now)
        and not (old @recent).is_full_at(new.verdict.kind(), now)
    } else {
      @recent.has_taken(old @recent, none, now)
    }
  }

  message = try protocol.parse(datagram)
  @sweep(now)
  spec swept = @limiter
  match message.command {
    :check(request) => {
      Decision { verdict, limits } = @check(message.id, request, now) catch problem {
        return protocol.error_reply(message.id, problem)
      }

      prove if (old @recent).find(message.id, now) is none {
        @has_decided(old self, message.id, request, verdict, now)
      } by {
        a_sweep_changes_no_verdict(old @limiter, swept, request, verdict, now)
      }

      protocol.verdict_reply(message.id, verdict, limits)
    }
    :stats(rule) => {
      counts = @limiter.counts(rule) else return protocol.error_reply(message.id, :unknown_rule)
      protocol.counts_reply(message.id, counts)
    }
    :malformed => protocol.error_reply(message.id, :bad_request)
  }
}

// A retransmission is known by its id and not by its sender, whose port may have changed.
fn Service.check(edit self, id: Name, request: Request, now: Instant) -> Decision fails Problem {
  // A retransmission gets the original verdict, and changes no budget and no count.
  claim if (old @recent).find(id, now) is some(original) and original.request == request {
    succeeds
      and result.verdict == original.verdict
      and result.limits == original.limits
      and identical(self, old self)
  }

  // A different request can't use its id.
  claim if (old @recent).find(id, now) is some(original) and original.request != request {
    fails :id_in_use
  }

  // A new request is decided and charged by its budgets, unless it needs room in a full table.
  claim if (old @recent).find(id, now) is none {
    if (old self).is_busy_for(request, now) {
      fails :busy
    } else {
      succeeds
        and result.verdict.is_allowed() == (old @limiter).has_room_for(request, now)
        and (old @limiter).is_described_by(result.verdict, request, now)
        and @limiter.has_settled(old @limiter, request, result.verdict, now)
        and @limiter.has_recorded(old @limiter, request, result.verdict, now)
        and @shows(result.limits, result.verdict, request, now)
    }
  }

  // The wait that it's told is exact.
  claim if succeeds and (old @recent).find(id, now) is none and not result.verdict.is_allowed() {
    @limiter.keeps_promise(result.verdict, request, now)
  }

  // A new verdict is remembered for exactly one window, and no other is touched.
  claim if succeeds and (old @recent).find(id, now) is none {
    @recent.holds(id, request, result.verdict, result.limits, now)
      and @recent.has_taken(old @recent, result.verdict.kind(), now)
  }

  claim @recent.agrees_with(old @recent, now, except_id: id)
  claim @recent.keeps_all_of(old @recent, now) and @recent.has_kept_to_capacity(old @recent)

  // A request that gets an error isn't charged.
  claim if fails { identical(self, old self) }

  if @recent.find(id, now) is some(answered) {
    if answered.request != request { fail :id_in_use }
    return Decision { verdict: answered.verdict, limits: answered.limits }
  }

  verdict = @limiter.verdict(request, now)

  // Making room by forgetting a verdict early would charge its retransmission again.
  if not @recent.has_room(verdict.kind()) { fail :busy }
  @limiter.settle(request, verdict, now) catch _ { fail Problem.busy }
  limits = if @show_limits { @limiter.limits(request, verdict, now) } else { Limits.hidden }
  @recent.remember(id, request, verdict, limits, now)
  Decision { verdict, limits }
}
