// Compares the service's replies with those of the slow model in model.tests.
import bytes
import random
import ./config
import ./model { Ask, FewOwners, FewVerdicts, Model, ModelRule, ShortPeriod, Step }
import ./replay { Replay }
import ./rule_files { file_of }
import ./service { Record, Service }
import ./units { SaveTime }

// The real service, and the log that a server would have saved for it.
type Server { service: Service, log: List<List<u8>> }

fn Server.new(file: Str, now: Int) -> Server {
  service = Service.new(config.parse(file))
  Server { log: service.snapshot(SaveTime { at: now }), service }
}

fn Server.save(edit self, record: Record) { @log.push(bytes.encode(record)) }

fn Server.answer(edit self, datagram: Str, now: Int) -> Text? {
  recorded = @service.answer_and_record(datagram, now)
  if recorded.record is some(record) { @save(record) }
  recorded.reply
}

fn Server.reload(edit self, file: Str, now: Int) {
  changed = config.parse(file)
  _ = @service.reload(changed, now)
  @save(:reloaded(changed, now))
}

fn Server.pause(edit self, from: Int, to: Int) {
  @service.lengthen_windows(from, to)
  @service.sweep(to)
}

fn Server.skip(edit self, from: Int, to: Int) {
  @service.skip(from, to)
  @save(:skipped(from, to))
}

fn Server.take_snapshot(edit self, now: Int) { @log = @service.snapshot(SaveTime { at: now }) }

fn Server.restart(edit self) {
  var replay = Replay.new(config.parse(file_of([])))
  for chunk in @log { expect replay.read(chunk) }
  @service = take replay.service
}

// The model and the server, which take each step together.
type Comparison { model: Model, server: Server, now: Int, asked: List<(Int, Ask)> = [] }

fn Comparison.ask(edit self, id: Int, ask: Ask) {
  @asked.push((id, ask))
  datagram = "check {id} {ask.user} {ask.team} {ask.action} {ask.cost}"
  expect @server.answer(datagram, @now) == @model.reply(id, ask, @now)
}

fn Comparison.earlier(self, steps_back: Int) -> (Int, Ask)? {
  @asked.get(@asked.size - 1 - steps_back)
}

fn Comparison.take_step(edit self, step: Step, new_id: Int) {
  match step {
    :ask(ask) => @ask(new_id, ask)
    :send_again(steps_back) => if @earlier(steps_back) is some((id, ask)) { @ask(id, ask) }
    :reuse_id(steps_back, ask) => if @earlier(steps_back) is some((id, _)) { @ask(id, ask) }
    :pass(ms) => @now += ms
    :pass_to_end_of_minute => @now += (59_996 - @now).floor_mod(60_000)
    :take_snapshot => {
      @model.take_snapshot()
      @server.take_snapshot(@now)
    }
    :restart => {
      @model.restart()
      @server.restart()
    }
    :pause_for_reload(ms) => {
      @model.pause(ms, @now)
      @server.pause(@now, @now + ms)
      @now += ms
    }
    :skip(ms) => {
      @model.skip(ms)
      @server.skip(@now, @now + ms)
      @now += ms
    }
    else => {
      @model.change(step, @now)
      @server.reload(@model.rules_file(), @now)
    }
  }
}

fn compare_with_model(rules: [ModelRule], max_remembered: FewVerdicts?, steps: [Step]) {
  model = Model.new(rules, max_remembered)
  now = 1_799_000_000_000
  var both = Comparison { server: Server.new(model.rules_file(), now), model, now }
  for new_id, step in steps { both.take_step(step, new_id) }
  for i in 0..rules.size {
    expect both.server.answer("stats s r{i}", both.now) == both.model.counts_reply(i)
  }
}

fn random_ask(edit rng: random.Rng, owners: Int) -> Ask {
  Ask { user: rng.below(owners), team: rng.below(owners), action: rng.below(2), cost: rng.below(4) }
}

fn long_run(seed: u32, owners: Int) -> List<Step> {
  var rng = random.new(seed), steps = List<Step>()
  for _ in 0..105 {
    steps.push(match rng.below(21) {
      0 => :pass_to_end_of_minute
      1..=3 => :send_again(rng.below(6))
      4..=8 => :pass(rng.below(6))
      9 => :reuse_id(rng.below(6), random_ask(edit rng, owners))
      else => :ask(random_ask(edit rng, owners))
    })
  }

  steps
}

fn mixed_rules(periods: [ShortPeriod; 2]) -> List<ModelRule> {
  [
    ModelRule { per: :user, limit: 3, period: periods[0], only_action: none, trial: false },
    ModelRule { per: :team, limit: 5, period: none, only_action: 0, trial: false },
    ModelRule { per: :global, limit: 5, period: periods[1], only_action: none, trial: false },
    ModelRule { per: :team, limit: 2, period: 7, only_action: none, trial: true },
  ]
}

fn random_change(edit rng: random.Rng) -> Step {
  index = rng.below(4)
  match rng.below(9) {
    0 => :replace_rule(index, mixed_rules([5, 15])[rng.below(4)])
    1..=3 => :set_limit(index, rng.below(6))
    4 => :set_period(index, ShortPeriod.of(rng.below(30)))
    5..=6 => :set_max_owners(index, FewOwners.of(rng.below(3)))
    else => :set_window(1 + rng.below(20), FewVerdicts.of(rng.below(12)))
  }
}

// Compares a long run, with the steps from each round of `extra_steps` put in at random places.
fn compare_with_extra_steps(
  seed: u32,
  periods: [ShortPeriod; 2],
  rounds: Int,
  extra_steps: fn(edit random.Rng, round: Int) -> List<Step>,
) {
  var rng = random.new(seed), steps = long_run(seed, owners: 3)
  for round in 0..rounds {
    for step in extra_steps(edit rng, round) { steps.insert(rng.below(steps.size), step) }
  }

  compare_with_model(mixed_rules(periods), none, steps)
}

test "every reply is the model's" (
  rules: [ModelRule; 3],
  max_remembered: FewVerdicts?,
  steps: List<Step>,
) {
  compare_with_model(rules, max_remembered, steps)
}

test "every reply is the model's in a long run" (seed: u32, periods: [ShortPeriod; 2]) {
  compare_with_model(mixed_rules(periods), none, long_run(seed, owners: 2))
}

test "every reply is the model's while the tables fill and empty" (
  seed: u32,
  periods: [ShortPeriod; 2],
  max_owners: [FewOwners; 4],
  max_remembered: FewVerdicts,
) {
  var rules = mixed_rules(periods)
  for i in 0..4 { rules[i].max_owners = max_owners[i] }
  compare_with_model(rules, max_remembered, long_run(seed, owners: 3))
}

test "every reply is the model's while the rules change" (seed: u32, periods: [ShortPeriod; 2]) {
  compare_with_extra_steps(seed, periods, rounds: 25, (edit rng, _) => [random_change(edit rng)])
}

test "every reply is the model's through restarts" (seed: u32, periods: [ShortPeriod; 2]) {
  compare_with_extra_steps(seed, periods, rounds: 10, (edit rng, _) => {
    [random_change(edit rng), :take_snapshot, :restart]
  })
}

test "every reply is the model's while show_limits changes, through restarts" (
  seed: u32,
  periods: [ShortPeriod; 2],
) {
  compare_with_extra_steps(seed, periods, rounds: 10, (edit rng, round) => {
    [random_change(edit rng), :set_show_limits(round % 3 > 0), :take_snapshot, :restart]
  })
}

test "every reply is the model's while reloads pause it and the date jumps, through restarts" (
  seed: u32,
  periods: [ShortPeriod; 2],
) {
  compare_with_extra_steps(seed, periods, rounds: 10, (edit rng, _) => {
    pause = Step.pause_for_reload(rng.below(6))
    skip = Step.skip(rng.below(6))
    [random_change(edit rng), pause, pause, skip, :take_snapshot, :restart]
  })
}
