// Rebuilds a Service from a whole log, which this build or an older one wrote.
import ./budget { Budget }
import ./config { Config }
import ./rule { Rule }
import ./service { Record, Service, decode_chunk }
import ./units { Instant, SaveTime }

pub data Replay { service: Service, last_save: SaveTime? = none }

// `config` only lasts until the log's first record, which has the rules that were saved.
pub fn Replay.new(config: Config) -> Replay { Replay { service: Service.new(config) } }

// Returns false if the chunk is damaged, or can't have followed the ones before it.
pub fn Replay.read(edit self, chunk: [u8]) -> Bool {
  for record in decode_chunk(chunk) else return false {
    // A snapshot is always first in its log, so any later `rules` is an older build's reload.
    if record is :rules(config, at) and @last_save is not none {
      round_up_for_old_reload(edit @service, config, at)
    }

    if not @service.replay(record) { return false }
    if record.time() is some(at) { @last_save = SaveTime { at } }
    if record is :date_ahead(ms) and edit @last_save is some(save) { save.date_ahead_ms = ms }
  }

  true
}

// Older builds rounded what was used up to whole units whenever a reload changed a budget, even if
// only a steady limit was new, and the verdicts that they logged next depend on it. Today that
// takes a new refill, so each such budget passes through a schedule on its way to `config`.
fn round_up_for_old_reload(edit service: Service, config: Config, at: Instant) {
  earlier = service.config().rules
  rules = config.rules.map(rule => {
    if earlier.any(was => was.name == rule.name and was.budget == rule.budget) { return rule }
    Rule { ..rule, budget: Budget { ..rule.budget, refill: :reset(:day) } }
  })

  _ = service.reload(Config { ..config, rules }, at)
}
