// Reads the machines and jobs that the user gives, one on each line:
//
//     machine north cpu=8 memory=32
//     job payments cpu=6 memory=16 priority=100 shutdown=30s at=10s runs=5m within=1m  # a comment
import time
import ./jobs { Amount, Job, Resources }

// A Duration stops growing at about 36,000 years. No run goes past this, and no time in it is
// longer, so that every deadline is exact.
pub const end_of_time = 24h * 365 * 10_000

pub type Span = Duration where 0s <= it <= end_of_time, "must be from 0s to 10000y"

pub data NamedMachine { name: Text, capacity: Resources }

pub data NamedJob {
  name: Text,
  job: Job,
  arrives_at: Duration,
  due: Duration? = none,  // The latest first start that meets its limit, if it has one.
}

// Each machine's and job's id is its position here.
pub data Scenario { machines: List<NamedMachine> = [], jobs: List<NamedJob> = [] }

pub data Mistake { line_number: Int, message: Text }

type BadLine { message: Text }

pub fn parse(text: Str) -> Scenario {
  // No two jobs have the same id.
  claim if succeeds {
    every at, named in result.jobs { named.job.id == at }
  }

  var scenario = Scenario {}, declared = Set<(Text, Text)>()
  for index, line in with_lf_endings(text).lines() {
    scenario.add_line(line.cut('#').0, edit declared) catch problem {
      fail Mistake { line_number: index + 1, message: problem.message }
    }
  }

  scenario
}

// A line may end in LF, CR LF or a bare CR.
fn with_lf_endings(text: Str) -> Text { text.replace("\r\n", "\n").replace("\r", "\n") }

fn Scenario.add_line(edit self, line: Str, edit declared: Set<(Text, Text)>) {
  words = line.words().list()
  kind = words.first() else return
  if kind != "machine" and kind != "job" {
    fail BadLine { message: "expected `machine` or `job`, but found `{kind}`" }
  }

  name = words.get(1) else fail BadLine { message: "the {kind} needs a name" }
  if name.has('=') {
    fail BadLine { message: "the {kind} needs a name before `{name}`" }
  }

  if name.char_list().any(c => c.is_unsafe_to_print()) {
    fail BadLine { message: "a name can't have control characters" }
  }

  if not declared.add((kind, name)) {
    fail BadLine { message: "there's already a {kind} named {name}" }
  }

  if kind == "machine" {
    fields = Fields.read(words[2..], known: ["cpu", "memory"])
    @machines.push(NamedMachine { name, capacity: fields.resources() })
  } else {
    fields = Fields.read(words[2..], known: [
      "cpu", "memory", "priority", "shutdown", "at", "runs", "within",
    ])
    job = Job {
      id: @jobs.size,
      needs: fields.resources(),
      priority: fields.number("priority"),
      shutdown: fields.span("shutdown") else 0s,
      run_time: fields.span("runs"),
    }

    arrives_at = fields.span("at") else 0s
    due = fields.span("within").map(limit => arrives_at + limit)
    @jobs.push(NamedJob { name, job, arrives_at, due })
  }
}

// The KEY=VALUE words of one line.
type Fields { values: Map<Text, Text> }

fn Fields.read(words: [Str], known: [Str]) -> Fields {
  var values = Map<Text, Text>()
  for word in words {
    (key, some(value)) = word.cut('=')
      else fail BadLine { message: "expected KEY=VALUE, but found `{word}`" }
    if not known.has(key) {
      fail BadLine { message: "`{key}` isn't one of {known.join(", ")}" }
    }

    if values.has(key) { fail BadLine { message: "{key} is given twice" } }
    values[key] = value
  }

  Fields { values }
}

fn Fields.resources(self) -> Resources {
  Resources { cpu: @amount("cpu"), memory: @amount("memory") }
}

fn Fields.number(self, key: Str) -> Int {
  value = @values.get(key) else fail BadLine { message: "{key} is missing" }
  value.to_int() else fail BadLine { message: "{key} must be a whole number that fits in 64 bits" }
}

fn Fields.amount(self, key: Str) -> Amount {
  Amount.of(@number(key)) else fail BadLine { message: "{key} can't be negative" }
}

fn Fields.span(self, key: Str) -> Span? {
  value = try @values.get(key)
  if time.parse_duration(value) is some(length) and Span.of(length) is some(span) { return span }
  fail BadLine { message: "{key} must be a time from 0s to 10000y, such as 500ms, 30s or 2h" }
}
