// The text of the datagrams, which README.md describes.
import ./ledger { Counts }
import ./units { Name, Units }
import ./verdict { Limits, Request, Verdict }

// A valid request is well under this, and a longer datagram is dropped.
pub const max_datagram_size = 2048

pub type Command = check(Request) | stats(rule: Name) | malformed

// The sender chooses the id, and the reply repeats it.
pub data Message { id: Name, command: Command }

pub type Problem =
  | bad_request
  | id_in_use  // A different request had this id within the retry window.
  | busy       // There's no room to record the verdict, so none was given and nothing was charged.
  | unknown_rule

// Returns none unless the datagram begins with a command and an id. Those get no reply, so that two
// servers can't be tricked into answering each other's errors forever.
pub fn parse(datagram: [u8]) -> Message? {
  words = datagram.words().list()
  if words.size < 2 { return none }
  command = match try words[0].utf8() {
    "check" => parse_check(words[2..])
    "stats" => parse_stats(words[2..])
    else => return none
  }

  Message { id: try parse_name(words[1]), command: command else :malformed }
}

fn parse_check(arguments: [[u8]]) -> Command? {
  [user, team, action, cost] = arguments else return none
  :check(Request {
    user: try parse_name(user),
    team: try parse_name(team),
    action: try parse_name(action),
    cost: try Units.of(try cost.parse_digits(10)),
  })
}

fn parse_stats(arguments: [[u8]]) -> Command? {
  [rule] = arguments else return none
  :stats(try parse_name(rule))
}

fn parse_name(word: [u8]) -> Name? { Name.of(try word.utf8()) }

// Whether a sender who gets this reply may go ahead.
pub fn is_allowing(reply: Str) -> Bool { reply.starts_with("allow ") }

// Whether this reply says that a request is over a budget.
pub fn is_refusing(reply: Str) -> Bool { reply.starts_with("refuse ") }

pub fn verdict_reply(id: Name, verdict: Verdict, limits: Limits) -> Text {
  claim is_allowing(result) == verdict.is_allowed()
  claim is_refusing(result) == not verdict.is_allowed()
  claim if verdict is :refuse(_, _, wait_ms) {
    result.ends_with(" wait_ms={wait_ms}{ending(limits)}")
  }

  claim if limits is :no_budget { result.ends_with(" limit=- full_ms=-\n") }
  claim if limits is :shown(limit, full_ms) {
    result.ends_with(" limit={limit} full_ms={full_ms}\n")
  }

  end = ending(limits)
  match verdict {
    :unlimited => "allow {id} budget=- left=- wait_ms=0{end}"
    :allow(budget, left) => "allow {id} budget={budget} left={left} wait_ms=0{end}"
    :refuse(budget, left, wait_ms) =>
      "refuse {id} budget={budget} left={left} wait_ms={wait_ms}{end}"
    :refuse_forever(budget, left) => "refuse {id} budget={budget} left={left} wait_ms=never{end}"
  }
}

// What follows the wait.
fn ending(limits: Limits) -> Text {
  claim if limits is :hidden { result == "\n" }

  match limits {
    :hidden => "\n"
    :no_budget => " limit=- full_ms=-\n"
    :shown(limit, full_ms) => " limit={limit} full_ms={full_ms}\n"
  }
}

// Showing limits changes none of a reply's other words.
pub proof fn limits_are_only_added(id: Name, verdict: Verdict, limits: Limits) {
  spec plain = verdict_reply(id, verdict, :hidden).bytes
  claim verdict_reply(id, verdict, limits).bytes == plain[..plain.size - 1] + ending(limits).bytes
}

pub fn counts_reply(id: Name, counts: Counts) -> Text {
  claim not is_allowing(result) and not is_refusing(result)

  Counts { checked, over, over_but_allowed, untracked } = counts
  "counts {id} checked={checked} over={over} over_but_allowed={over_but_allowed} "
    + "untracked={untracked}\n"
}

pub fn error_reply(id: Name, problem: Problem) -> Text {
  claim not is_allowing(result) and not is_refusing(result)

  "error {id} {problem.name}\n"
}
