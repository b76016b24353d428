// A scene runs the real main on a simulated network, disk and clock. This file has the helpers for
// all of them, and the scenes about starting and stopping. The rest are in scenes/, by subject.
import server/scenarios {
  CommandResult, checkpoint, reload_config, remove_file, send_sigterm, udp_connect_to, wait,
  write_bytes, write_file,
}
import ./rule_files { TestRule, file_of, scheduled, steady }

with scenarios

pub const in_memory: [Str] = ["--listen", "127.0.0.1:8090", "--rules", "rules.json"]
pub const saving: [Str] = ["--listen", "127.0.0.1:8090", "--rules", "rules.json", "--data", "saved"]

pub const searches = TestRule { ..steady("user", "user", 10, "10s"), actions: ["search"] }
pub const exports = TestRule { ..scheduled("exports", "team", 7, "day"), actions: ["export"] }
pub const two_rules = file_of([searches, exports], retry_window: none)

// Starts a server on this file of rules, and connects the caller that `ask` uses by default.
pub fn with_server(file: Str, arguments: [Str] = in_memory, autostart: Bool = true, scene: fn()) {
  scenarios.run(main, autostart, settings: arguments, files: [("rules.json", file)], () => {
    udp_connect_to("app", 8090)
    scene()
  })
}

// Runs a server that's expected to exit by itself.
pub fn try_to_start(arguments: [Str]) -> CommandResult {
  scenarios.run_command(arguments.join(" "))
}

// Connects the callers "app-0", "app-1" and so on, which each have a port of their own.
pub fn connect_callers(count: Int) {
  for i in 0..count { udp_connect_to("app-{i}", 8090) }
}

// Sends a datagram and returns the reply, or "" if there's none in time.
pub fn ask(text: Str, from: Str = "app", timeout: Duration = 1s) -> Text {
  write_bytes(from, text, timeout).bytes().utf8_lossy()
}

pub fn advised_wait(reply: Str) -> Duration {
  (_, digits) = reply.trim().cut_last('=')
  Duration.from_ms(digits?.to_int() else panic("no wait in {reply}"))
}

// Returns a request's reply, and the machine's date at which it was sent.
pub fn ask_timed(text: Str) -> (Text, Duration) {
  sent_at = Duration.from_ms(checkpoint().at)
  (ask(text), sent_at)
}

// Writes the rules, sends SIGHUP, and returns what the server then prints.
pub fn reload(file: Str) -> Text {
  since = checkpoint()
  reload_config([("rules.json", file)])
  wait(10ms)
  since.output()
}

pub const one_kept = "reloaded: 1 kept, 0 added, 0 removed\n"

// Runs `action` in its own time, beside others in a `tasks.all`.
pub fn after<T>(delay: Duration, action: fn() -> T) -> T {
  wait(delay)
  action()
}

pub type Millis = Int where 0 <= it <= 900

pub fn ms(count: Millis) -> Duration { Duration.from_ms(count) }

test "the server doesn't start with a bad or missing file of rules" {
  with_server("[]", autostart: false, () => {
    if each(false, true) { remove_file("rules.json") }
    result = try_to_start(in_memory)
    expect result.exit_code == 2 and result.stderr.contains("rules.json")
  })
}

test "a mistake in the rules is reported in plain text, which says where it is" {
  (wrong, message) = each(
    (TestRule { ..exports, limit: -7 }, `"rules[1].limit": must be 0 to 1000000000000`),
    (TestRule { ..exports, name: "user" }, "two rules are named user"),
  )
  with_server(file_of([searches, wrong]), autostart: false, () => {
    expect try_to_start(in_memory).stderr == "verdicts: rules.json: {message}\n"
  })
}

test "the server doesn't start if show_limits is neither true nor false" {
  file = `{"show_limits": "yes", "rules": []}`
  with_server(file, autostart: false, () => {
    result = try_to_start(in_memory)
    expect result.exit_code == 2 and result.stderr.contains("show_limits")
  })
}

test "a folder that can't be used is reported" {
  with_server(two_rules, autostart: false, () => {
    write_file("saved", "a file")
    result = try_to_start(saving)
    expect result.exit_code == 1 and result.stderr.starts_with("verdicts: saved: ")
  })
}

test "SIGTERM stops the server at once" {
  with_server(two_rules, () => {
    since = checkpoint()
    send_sigterm()
    expect since.exit_codes() == [0] and checkpoint().at - since.at < 1000
  })
}
