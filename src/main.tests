// The command's input, options and errors. The examples of each rule are in examples/.
import server/scenarios { CommandResult, run_command }
import ./examples/command { check_waits, perfect }

// Runs the real main on a simulated machine.
pub fn with_tool(scene: fn()) {
  scenarios.run(main, autostart: false, files: [("in", displaced)], scene)
}

const displaced = """
  machine big cpu=8 memory=8
  machine small cpu=4 memory=8
  job web cpu=1 memory=1 priority=5 runs=2s
  job batch cpu=4 memory=1 priority=1 shutdown=5s
  job db cpu=6 memory=1 priority=9 at=10s
  """

test "a victim makes way, and finds a new home" with scenarios {
  expected = """
        0.000s  web (priority 5) arrives, and needs 1 cpu and 1 memory
        0.000s  batch (priority 1) arrives, and needs 4 cpu and 1 memory
        0.000s  scheduler sends web to small, which has room
        0.000s  scheduler sends batch to big, which has room
        0.000s  big starts batch
        0.000s  small starts web
        2.000s  small finishes web
       10.000s  db (priority 9) arrives, and needs 6 cpu and 1 memory
       10.000s  scheduler sends db to big, in place of batch: no machine has room, and no other could make it
       10.000s  big evicts batch (priority 1) for db (priority 9), which would otherwise be 2 cpu short
       10.000s  big holds 6 cpu and 1 memory for db
       15.000s  big has shut down batch
       15.000s  big starts db
       15.000s  scheduler hears that batch is off big, and queues it again
       15.000s  scheduler sends batch to small, which has room
       15.000s  small starts batch

    Settled at 15.000s. Messages: 16 sent, 0 lost, 0 repeated.

    machine  cpu  memory  running
    big      6/8     1/8  db
    small    4/4     1/8  batch

    Jobs: 2 running, 1 finished, 0 waiting.

    """
  with_tool(() => {
    expect run_command("in {perfect}") == CommandResult { stdout: expected }
    expect run_command(perfect, input: displaced) == CommandResult { stdout: expected }
  })
}

test "a seed repeats a run, and lost orders are shown" with scenarios {
  with_tool(() => {
    first = run_command("in --loss 60 --seed 7").stdout
    expect first.contains("network loses big's order for") and first.contains("big starts db")
    expect run_command("in --loss 60 --seed 7").stdout == first
    expect run_command("in --loss 60 --seed 8").stdout != first
  })
}

test "a bare CR ends a line, even after a comment" with scenarios {
  input = "# my cluster\rmachine a cpu=4 memory=4\rjob x cpu=1 memory=1 priority=1\r"
  check_waits(input, "", "x a 0.000s 0 -")
}

test "each failure has its message and exit code" with scenarios {
  with_tool(() => {
    expect run_command("", input: "\nmachine m cpu=1")
      == CommandResult { exit_code: 1, stderr: "makeroom: line 2: memory is missing\n" }
    scenarios.write_file("binary", [u8(255)])
    expect run_command("binary")
      == CommandResult { exit_code: 1, stderr: "makeroom: the scenario isn't UTF-8\n" }
    expect run_command("x")
      == CommandResult { exit_code: 2, stderr: "makeroom: \"x\": no such file or folder\n" }
    for options in ["--loss 101", "--loss 100", "--repeat -1", "--delay -1s", "--until 10001y"] {
      expect run_command("in {options}").exit_code == 2
    }
  })
}

test "a bad limit is a mistake in the scenario" with scenarios {
  input = "machine a cpu=4 memory=4\njob pay cpu=1 memory=1 priority=9 within=-5s\n"
  with_tool(() => {
    expect run_command("--waits", input: input) == CommandResult {
      exit_code: 1,
      stderr: "makeroom: line 2: within must be a time from 0s to 10000y, such as 500ms, 30s or 2h\n",
    }
  })
}

test "a bare CR counts in a line number, and CR LF counts once" with scenarios {
  input = "machine a cpu=4 memory=4\r\n# my jobs\rjob x cpu=1 memory=1\n"
  with_tool(() => {
    expect run_command("--waits", input: input)
      == CommandResult { exit_code: 1, stderr: "makeroom: line 3: priority is missing\n" }
  })
}

test "a run that could never settle is refused, and so is a file that isn't there" with scenarios {
  (arguments, named) = each(("--loss 100", "--until"), ("absent.txt", "absent.txt"))
  with_tool(() => {
    refusal = run_command(arguments, input: "machine a cpu=4 memory=4\n")
    expect refusal.exit_code == 2 and refusal.stdout == "" and refusal.stderr.contains(named)
  })
}
