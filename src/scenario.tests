import random
import ./samples { job, space }

test "machines and jobs are read, with comments, blank lines and fields in any order" {
  text = "# a cluster\r\nmachine a memory=32\tcpu=8\n\njob a cpu=2 memory=1 priority=-3 # cheap\n"
    + "job b runs=1h30m at=1.5s shutdown=30s priority=7 cpu=0 memory=1 within=2s"
  later = Job { ..job(1, cpu: 0, priority: 7, shutdown: 30s), run_time: 90m }
  expect parse(text) == Scenario {
    machines: [NamedMachine { name: "a", capacity: space(8, 32) }],
    jobs: [
      NamedJob { name: "a", job: job(0, cpu: 2, priority: -3), arrives_at: 0s },
      NamedJob { name: "b", job: later, arrives_at: 1.5s, due: 3.5s },
    ],
  }
}

expect parse("") == Scenario {}

fn complaint(line: Str) -> Text {
  _ = parse("machine m cpu=1 memory=1\n{line}") catch mistake {
    expect mistake.line_number == 2
    return mistake.message
  }

  "accepted"
}

test "each mistake is named, with its line" {
  expect complaint("task t") == "expected `machine` or `job`, but found `task`"
  expect complaint("job") == "the job needs a name"
  expect complaint("job cpu=1") == "the job needs a name before `cpu=1`"
  expect complaint("job \u{1b}[2J") == "a name can't have control characters"
  expect complaint("machine m cpu=1 memory=1") == "there's already a machine named m"
  expect complaint("machine n cpu 1") == "expected KEY=VALUE, but found `cpu`"
  expect complaint("machine n priority=1") == "`priority` isn't one of cpu, memory"
  expect complaint("machine n cpu=1 cpu=2") == "cpu is given twice"
  expect complaint("machine n cpu=-1 memory=1") == "cpu can't be negative"
  expect complaint("job j cpu=1 memory=1") == "priority is missing"
  expect complaint("job j cpu={each("", "0.5", "9223372036854775808")}")
    == "cpu must be a whole number that fits in 64 bits"
  expect complaint("job j cpu=1 memory=1 priority=1 at={each("", "5", "-1s", "10001y")}")
    == "at must be a time from 0s to 10000y, such as 500ms, 30s or 2h"
  expect complaint("job j cpu=1 memory=1 priority=1 at=10000y") == "accepted"
  expect complaint("job j cpu=1 memory=1 priority=1 within={each("", "5", "-1s", "10001y")}")
    == "within must be a time from 0s to 10000y, such as 500ms, 30s or 2h"
  expect complaint("job j cpu=1 memory=1 priority=1 at=10000y within=10000y") == "accepted"
}

test "damaged text is read or refused, and never panics" (position: u8, inserted: Text) {
  var text: Text =
    "machine m cpu=8 memory=8\njob j cpu=1 memory=1 priority=1 shutdown=1s at=2s runs=3s"
  text.insert(Int(position) % text.size, inserted)
  line_ends = text.count("\n") + text.count("\r") - text.count("\r\n")
  _ = parse(text) catch mistake { expect 1 <= mistake.line_number <= line_ends + 1 }
}

test "each line counts once, and its comment ends with it, however the lines end" (seed: Int) {
  var rng = random.new(seed), text = "", written = List<Text>()
  line_count = rng.below(12)
  for at in 0..line_count {
    if rng.below(2) == 0 {
      written.push("m{at}")
      text.add("machine m{at} cpu=1 memory=1")
    }

    if rng.below(2) == 0 { text.add("# a comment") }

    // An LF straight after a CR would be part of the same line end.
    endings: List<Text> = if text.ends_with("\r") { ["\r", "\r\n"] } else { ["\r", "\r\n", "\n"] }
    text.add(endings[rng.below(endings.size)])
  }

  expect parse(text).machines.map(named => named.name) == written
  expect parse("{text}job") fails Mistake {
    line_number: line_count + 1,
    message: "the job needs a name",
  }
}
