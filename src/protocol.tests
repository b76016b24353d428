test "a request reads back, with or without a line ending" (id: Name, request: Request) {
  text = "check {id} {request.user} {request.team} {request.action} {request.cost}"
  expect parse(text + each("", "\n", "\r\n")) == Message { id, command: :check(request) }
}

test "a check with bad arguments keeps its id, so that it can be told" {
  arguments = each(
    "",
    "ann red search",
    "ann red search 1 more",
    "ann red search -1",
    "ann red search 1.5",
    "ann red search 1000000000001",
    "ann red search 99999999999999999999999",
    "a\0n red search 1",
    "{"a".repeat(256)} red search 1",
  )
  expect parse("check r1 {arguments}") == Message { id: "r1", command: :malformed }
}

test "a name has to be UTF-8" {
  expect parse("check r1 zoë red search 1")?.command is some(:check(_))
  expect parse(concat(["check r1 zo", [0xeb], " red search 1"]))?.command is some(:malformed)
}

test "a datagram without a command and an id is ignored" {
  expect parse(each("", "\n", "check", "CHECK r1 ann red search 1", "check \0 a b c 1")) is none
}

test "no reply can be taken for a request" (
  id: Name,
  verdict: Verdict,
  limits: Limits,
  problem: Problem,
) {
  expect parse(verdict_reply(id, verdict, limits)) is none
  expect parse(counts_reply(id, Counts {})) is none
  expect parse(error_reply(id, problem)) is none
}

test "stats takes one rule's name" {
  expect parse("stats s1 daily") == Message { id: "s1", command: :stats("daily") }
  expect parse(each("stats s1", "stats s1 a b")) == Message { id: "s1", command: :malformed }
}
