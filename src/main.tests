// These tests run the real main on a simulated machine.
import server/scenarios { CommandResult, run_command }

const displaced = """
  machine big cpu=8 memory=8
  machine small cpu=4 memory=8
  job web cpu=1 memory=1 priority=5 runs=2s
  job batch cpu=4 memory=1 priority=1 shutdown=5s
  job db cpu=6 memory=1 priority=9 at=10s
  """

const perfect = "--loss 0 --repeat 0 --delay 0s"

fn with_tool(scene: fn()) {
  scenarios.run(main, autostart: false, files: [("in", displaced)], scene)
}

test "a victim makes way, and finds a new home" with scenarios {
  expected = """
        0.000s  web (priority 5) arrives, and needs 1 cpu and 1 memory
        0.000s  batch (priority 1) arrives, and needs 4 cpu and 1 memory
        0.000s  scheduler sends web to small, which has room
        0.000s  scheduler sends batch to big, which has room
        0.000s  big starts batch
        0.000s  small starts web
        2.000s  small finishes web
       10.000s  db (priority 9) arrives, and needs 6 cpu and 1 memory
       10.000s  scheduler sends db to big, in place of batch: no machine has room, and no other could make it
       10.000s  big evicts batch (priority 1) for db (priority 9), which would otherwise be 2 cpu short
       10.000s  big holds 6 cpu and 1 memory for db
       15.000s  big has shut down batch
       15.000s  big starts db
       15.000s  scheduler hears that batch is off big, and queues it again
       15.000s  scheduler sends batch to small, which has room
       15.000s  small starts batch

    Settled at 15.000s. Messages: 16 sent, 0 lost, 0 repeated.

    machine  cpu  memory  running
    big      6/8     1/8  db
    small    4/4     1/8  batch

    Jobs: 2 running, 1 finished, 0 waiting.

    """
  with_tool(() => {
    expect run_command("in {perfect}") == CommandResult { stdout: expected }
    expect run_command(perfect, input: displaced) == CommandResult { stdout: expected }
  })
}

test "a seed repeats a run, and lost orders are shown" with scenarios {
  with_tool(() => {
    first = run_command("in --loss 60 --seed 7").stdout
    expect first.contains("network loses big's order for") and first.contains("big starts db")
    expect run_command("in --loss 60 --seed 7").stdout == first
    expect run_command("in --loss 60 --seed 8").stdout != first
  })
}

test "each failure has its message and exit code" with scenarios {
  with_tool(() => {
    expect run_command("", input: "\nmachine m cpu=1")
      == CommandResult { exit_code: 1, stderr: "makeroom: line 2: memory is missing\n" }
    scenarios.write_file("binary", [u8(255)])
    expect run_command("binary")
      == CommandResult { exit_code: 1, stderr: "makeroom: the scenario isn't UTF-8\n" }
    expect run_command("x")
      == CommandResult { exit_code: 2, stderr: "makeroom: \"x\": no such file or folder\n" }
    for options in ["--loss 101", "--loss 100", "--repeat -1", "--delay -1s", "--until 10001y"] {
      expect run_command("in {options}").exit_code == 2
    }
  })
}

test "a job that ends just as an urgent one arrives saves a victim elsewhere" with scenarios {
  input = """
    machine a cpu=4 memory=4
    machine b cpu=4 memory=4
    job brief cpu=4 memory=4 priority=5 runs=10s
    job batch cpu=4 memory=4 priority=1 shutdown=1h
    job urgent cpu=4 memory=4 priority=4 at=10s
    """
  with_tool(() => {
    expect run_command(perfect, input: input).stdout.lines()[6..11] == [
      "   10.000s  urgent (priority 4) arrives, and needs 4 cpu and 4 memory",
      "   10.000s  a finishes brief",
      "   10.000s  scheduler sends urgent to a, which has room",
      "   10.000s  a starts urgent",
      "",
    ]
  })
}

// Runs --waits on a perfect network, and compares all that follows the heading.
fn check_waits(input: Str, options: Str, rows: Str) {
  with_tool(() => {
    expect run_command("--waits {perfect} {options}", input: input)
      == CommandResult { stdout: "job machine waited evictions limit\n{rows}\n" }
  })
}

test "--waits gives the first start, and counts only the evictions of a running job"
    with scenarios {
  input = """
    machine a cpu=4 memory=4
    job low cpu=4 memory=4 priority=1 shutdown=5s within=0s
    job middle cpu=4 memory=4 priority=5 at=10s runs=1s within=5999ms
    job high cpu=4 memory=4 priority=9 at=12s runs=1s within=3s
    job again cpu=4 memory=4 priority=9 at=1m
    """
  check_waits(
    input,
    "",
    """
      low a 0.000s 2 met
      middle a 6.000s 0 missed
      high a 3.000s 0 met
      again a 5.000s 0 -
      """,
  )
}

test "a limit is open only if the run is stopped before it's due" with scenarios {
  input = """
    machine a cpu=12 memory=12
    job slow cpu=8 memory=8 priority=1 shutdown=1h
    job quick cpu=4 memory=4 priority=5 shutdown=1s
    job first cpu=4 memory=4 priority=90 at=10s
    job pay cpu=4 memory=4 priority=80 at=20s within=40s
    job wide cpu=12 memory=1 priority=70 at=30s within=31s
    job later cpu=1 memory=1 priority=70 at=5m within=0s
    """
  check_waits(
    input,
    "--until 1m",
    """
      slow a 0.000s 1 -
      quick a 0.000s 0 -
      first - - 0 -
      pay - - 0 missed
      wide - - 0 open
      later - - 0 open
      """,
  )
}

test "a job that's left waiting in a settled run has missed its limit" with scenarios {
  check_waits("job j cpu=1 memory=1 priority=1 within=1h", each("", "--until 1m"), "j - - 0 missed")
}

test "a bad limit is a mistake in the scenario" with scenarios {
  input = "machine a cpu=4 memory=4\njob pay cpu=1 memory=1 priority=9 within=-5s\n"
  with_tool(() => {
    expect run_command("--waits", input: input) == CommandResult {
      exit_code: 1,
      stderr: "makeroom: line 2: within must be a time from 0s to 10000y, such as 500ms, 30s or 2h\n",
    }
  })
}

test "a limit passes over a victim that's too slow" with scenarios {
  input = """
    machine a cpu=8 memory=8
    job slow cpu=4 memory=4 priority=1 shutdown=10m
    job quick cpu=4 memory=4 priority=5 shutdown=30s
    job pay cpu=4 memory=4 priority=90 at=10s runs=1m within=30s
    job mail cpu=4 memory=4 priority=80 at=5m
    """
  check_waits(
    input,
    "",
    """
      slow a 0.000s 1 -
      quick a 0.000s 1 -
      pay a 30.000s 0 met
      mail a 340.000s 0 -
      """,
  )
}

test "an eviction beats room that's freed too late, but not room that's in time" with scenarios {
  input = """
    machine a cpu=12 memory=12
    machine b cpu=4 memory=4
    machine c cpu=4 memory=4
    job big cpu=12 memory=12 priority=1 shutdown=1h
    job web cpu=4 memory=4 priority=20 shutdown=1s
    job api cpu=4 memory=4 priority=30 shutdown=1s
    job first cpu=4 memory=4 priority=90 at=10s
    job soon cpu=4 memory=4 priority=80 at=20s within=1m
    job patient cpu=4 memory=4 priority=70 at=20s within=2h
    """
  check_waits(
    input,
    "",
    """
      big a 0.000s 1 -
      web c 0.000s 1 -
      api b 0.000s 0 -
      first a 3600.000s 0 -
      soon c 1.000s 0 met
      patient a 3590.000s 0 met
      """,
  )
}

test "a limit that can't be met gets the earliest start" with scenarios {
  input = """
    machine a cpu=4 memory=4
    machine b cpu=4 memory=4
    machine c cpu=4 memory=4
    job peer cpu=4 memory=4 priority=90
    job medium cpu=4 memory=4 priority=50 shutdown=11s
    job slow cpu=4 memory=4 priority=1 shutdown=1h
    job pay cpu=4 memory=4 priority=90 at=10s runs=2h within=10s
    job huge cpu=5 memory=1 priority=99 within=9h
    """
  check_waits(
    input,
    "",
    """
      peer a 0.000s 0 -
      medium b 0.000s 1 -
      slow c 0.000s 1 -
      pay b 11.000s 0 missed
      huge - - 0 missed
      """,
  )
}

test "a job that has started is placed like any other" with scenarios {
  input = """
    machine a cpu=8 memory=4
    machine b cpu=4 memory=8
    job slow cpu=5 memory=2 priority=1 shutdown=10m
    job quick cpu=3 memory=2 priority=5 shutdown=1s at=1s
    job pay cpu=3 memory=2 priority=50 shutdown=2s within=0s
    job top cpu=4 memory=8 priority=90 at=10s
    """
  check_waits(
    input,
    "",
    """
      slow a 0.000s 1 -
      quick a 0.000s 0 -
      pay b 0.000s 1 met
      top b 2.000s 0 -
      """,
  )
}

const emptied = """
  machine a cpu=4 memory=4
  machine b cpu=4 memory=4
  job keeper cpu=4 memory=4 priority=95 runs=1m
  job slow cpu=4 memory=4 priority=5 shutdown=1h
  job pay cpu=4 memory=4 priority=90 at=10s
  job filler cpu=4 memory=4 priority=5 at=20s
  """

test "a hold moves to a machine that has emptied, ahead of a less important job" with scenarios {
  check_waits(
    emptied,
    "",
    """
      keeper a 0.000s 0 -
      slow b 0.000s 1 -
      pay a 50.000s 0 -
      filler b 3590.000s 0 -
      """,
  )
}

test "the timeline shows a move" with scenarios {
  with_tool(() => {
    expect run_command(perfect, input: emptied).stdout
        .lines()
        .filter(line => line.starts_with("   60.000s"))
      == [
        "   60.000s  a finishes keeper",
        "   60.000s  scheduler asks a to reserve space for pay, which could start there at once",
        "   60.000s  a reserves 4 cpu and 4 memory for pay",
        "   60.000s  scheduler moves pay from b to a",
        "   60.000s  scheduler sends filler to b, where room is being freed",
        "   60.000s  b gives up its hold for pay",
        "   60.000s  b holds 4 cpu and 4 memory for filler",
        "   60.000s  scheduler hears that pay is off b",
        "   60.000s  scheduler sends pay to a, where its space is reserved",
        "   60.000s  a starts pay",
      ]
  })
}

test "on a bad network too, the emptied machine goes to the held job" with scenarios {
  // The jobs arrive far enough apart for each to be placed before the next.
  input =
    emptied.replace("runs=1m", "runs=30m").replace("at=10s", "at=10m").replace("at=20s", "at=20m")
  with_tool(() => {
    for seed in 0..30 {
      output = run_command("--waits --loss 60 --repeat 30 --delay 2s --seed {seed}", input: input)
      homes = output.stdout.lines().map(line => line.words().list()[..2].join(" "))
      expect homes == ["job machine", "keeper a", "slow b", "pay a", "filler b"]
    }
  })
}

test "nobody is evicted for want of the space that a hold is just giving up" with scenarios {
  input = """
    machine a cpu=4 memory=4
    machine b cpu=4 memory=4
    machine c cpu=4 memory=4
    job keeper cpu=4 memory=4 priority=95 runs=1m
    job bystander cpu=4 memory=4 priority=6
    job slow cpu=4 memory=4 priority=5 shutdown=1h
    job pay cpu=4 memory=4 priority=90 at=10s
    job mail cpu=4 memory=4 priority=50 at=1m
    """
  check_waits(
    input,
    "",
    """
      keeper a 0.000s 0 -
      bystander b 0.000s 0 -
      slow c 0.000s 1 -
      pay a 50.000s 0 -
      mail c 3550.000s 0 -
      """,
  )
}

test "a small job starts beside a hold that waits for a slow shutdown" with scenarios {
  input = """
    machine a cpu=10 memory=10
    job slow cpu=6 memory=6 priority=1 shutdown=1h
    job big cpu=7 memory=7 priority=90 at=10s
    job small cpu=2 memory=2 priority=10 at=20s
    """
  check_waits(
    input,
    "",
    """
      slow a 0.000s 1 -
      big a 3600.000s 0 -
      small a 0.000s 0 -
      """,
  )
}

test "going ahead takes both processors and memory, and one that can't holds up nobody"
    with scenarios {
  input = """
    machine a cpu=12 memory=12
    job slow cpu=8 memory=11 priority=1 shutdown=1h
    job big cpu=8 memory=4 priority=90 at=10s
    job fat cpu=1 memory=2 priority=20 at=20s
    job thin cpu=1 memory=1 priority=10 at=30s
    """
  check_waits(
    input,
    "",
    """
      slow a 0.000s 1 -
      big a 3600.000s 0 -
      fat a 3590.000s 0 -
      thin a 0.000s 0 -
      """,
  )
}

test "the most important goes ahead first, and then the one admitted first" with scenarios {
  input = """
    machine a cpu=24 memory=24
    job slow cpu=21 memory=21 priority=1 shutdown=1h
    job brief cpu=3 memory=3 priority=95 runs=1m
    job big cpu=8 memory=8 priority=90 at=10s
    job low cpu=2 memory=2 priority=10 at=20s
    job second cpu=2 memory=2 priority=20 at=40s
    job first cpu=2 memory=2 priority=20 at=30s runs=2m
    """
  check_waits(
    input,
    "",
    """
      slow a 0.000s 1 -
      brief a 0.000s 0 -
      big a 3600.000s 0 -
      low a 3590.000s 0 -
      second a 140.000s 0 -
      first a 30.000s 0 -
      """,
  )
}

test "a limit is met by going ahead, with no eviction elsewhere" with scenarios {
  input = """
    machine a cpu=12 memory=12
    machine b cpu=2 memory=2
    job slow cpu=8 memory=8 priority=1 shutdown=1h
    job web cpu=2 memory=2 priority=5 shutdown=1s
    job big cpu=8 memory=8 priority=90 at=10s
    job pay cpu=2 memory=2 priority=80 at=20s within=5s
    """
  check_waits(
    input,
    "",
    """
      slow a 0.000s 1 -
      web b 0.000s 0 -
      big a 3600.000s 0 -
      pay a 0.000s 0 met
      """,
  )
}

test "a limit is met by going ahead after a quick shutdown" with scenarios {
  input = """
    machine a cpu=12 memory=12
    machine b cpu=4 memory=4
    job slow cpu=8 memory=8 priority=1 shutdown=1h
    job quick cpu=4 memory=4 priority=2 shutdown=30s
    job web cpu=4 memory=4 priority=20 shutdown=1s
    job big cpu=6 memory=6 priority=90 at=10s
    job pay cpu=4 memory=4 priority=80 at=20s within=1m
    """
  check_waits(
    input,
    "",
    """
      slow a 0.000s 1 -
      quick a 0.000s 1 -
      web b 0.000s 0 -
      big a 3600.000s 0 -
      pay a 30.000s 0 met
      """,
  )
}

test "a hold moves to where it can go ahead" with scenarios {
  input = """
    machine a cpu=10 memory=10
    machine b cpu=2 memory=1
    job slow cpu=8 memory=8 priority=1 shutdown=1h
    job brief cpu=2 memory=2 priority=95 runs=1m
    job old cpu=2 memory=1 priority=1 shutdown=30m
    job big cpu=8 memory=8 priority=90 at=10s
    job small cpu=2 memory=1 priority=50 at=20s
    """
  check_waits(
    input,
    "",
    """
      slow a 0.000s 1 -
      brief a 0.000s 0 -
      old b 0.000s 1 -
      big a 3600.000s 0 -
      small a 40.000s 0 -
      """,
  )
}

test "a job that went ahead is evicted like any other" with scenarios {
  input = """
    machine a cpu=10 memory=10
    job slow cpu=8 memory=8 priority=1 shutdown=1h
    job big cpu=8 memory=8 priority=90 at=10s
    job small cpu=2 memory=2 priority=10 shutdown=5s at=20s
    job mail cpu=2 memory=2 priority=50 at=1m
    """
  check_waits(
    input,
    "",
    """
      slow a 0.000s 1 -
      big a 3600.000s 0 -
      small a 0.000s 1 -
      mail a 5.000s 0 -
      """,
  )
}

test "idle space that a hold needs isn't spare" with scenarios {
  input = """
    machine a cpu=12 memory=12
    job quick cpu=4 memory=4 priority=1 shutdown=1m
    job slow cpu=5 memory=5 priority=2 shutdown=1h
    job big cpu=6 memory=6 priority=90 at=20s within=1m
    job other cpu=3 memory=3 priority=50 at=30s
    job tiny cpu=1 memory=1 priority=10 at=40s
    """
  check_waits(
    input,
    "",
    """
      quick a 0.000s 1 -
      slow a 0.000s 1 -
      big a 60.000s 0 met
      other a 3600.000s 0 -
      tiny a 0.000s 0 -
      """,
  )
}

test "the timeline says whom a job went ahead of" with scenarios {
  input = """
    machine a cpu=12 memory=12
    job slow cpu=10 memory=10 priority=1 shutdown=1h
    job medium cpu=3 memory=3 priority=50 at=10s
    job big cpu=5 memory=5 priority=90 at=15s
    job small cpu=2 memory=2 priority=10 at=20s
    """
  with_tool(() => {
    expect run_command(perfect, input: input).stdout.lines().filter(line => line.contains("starts"))
      == [
        "    0.000s  a starts slow",
        "   20.000s  a starts small ahead of big and medium, in spare space",
        " 3610.000s  a starts big",
        " 3610.000s  a starts medium",
      ]
  })
}

// Once brief finishes, big could start in the space that pay was going to go ahead in.
const contested = """
  machine a cpu=12 memory=12
  job slow cpu=6 memory=6 priority=1 shutdown=1h
  job quick cpu=3 memory=3 priority=2 shutdown=30s
  job brief cpu=3 memory=3 priority=95 runs=40s
  job big cpu=6 memory=6 priority=80 at=10s
  job pay cpu=3 memory=3 priority=80 at=20s within=1m
  """

test "an equal hold only loses its turn to a limit that depends on going ahead of it"
    with scenarios {
  others = "slow a 0.000s 1 -\nquick a 0.000s 1 -\nbrief a 0.000s 0 -"
  check_waits(contested, "", "{others}\nbig a 3600.000s 0 -\npay a 20.000s 0 met")

  in_turn = "{others}\nbig a 40.000s 0 -\npay a 3590.000s 0"
  check_waits(contested.replace(" within=1m", ""), "", "{in_turn} -")
  check_waits(contested.replace("within=1m", "within=2h"), "", "{in_turn} met")
  check_waits(contested.replace("80 at=10s", "81 at=10s"), "", "{in_turn} missed")
}

test "a bare CR ends a line, even after a comment" with scenarios {
  input = "# my cluster\rmachine a cpu=4 memory=4\rjob x cpu=1 memory=1 priority=1\r"
  check_waits(input, "", "x a 0.000s 0 -")
}

test "a bare CR counts in a line number, and CR LF counts once" with scenarios {
  input = "machine a cpu=4 memory=4\r\n# my jobs\rjob x cpu=1 memory=1\n"
  with_tool(() => {
    expect run_command("--waits", input: input)
      == CommandResult { exit_code: 1, stderr: "makeroom: line 3: priority is missing\n" }
  })
}

test "a limit keeps the usual victim, however slow, if the job needn't wait for it" with scenarios {
  input = """
    machine a cpu=10 memory=10
    machine b cpu=2 memory=1
    job slow cpu=6 memory=6 priority=1 shutdown=1h
    job old cpu=2 memory=2 priority=2 shutdown=10m
    job web cpu=2 memory=1 priority=50 shutdown=1m
    job big cpu=8 memory=8 priority=90 at=10s
    job pay cpu=2 memory=1 priority=80 at=20s within=5s
    """
  check_waits(
    input,
    "",
    """
      slow a 0.000s 1 -
      old a 0.000s 1 -
      web b 0.000s 0 -
      big a 3600.000s 0 -
      pay a 0.000s 0 met
      """,
  )
}

test "a limit that can't be met doesn't make its job later still" with scenarios {
  input = """
    machine a cpu=10 memory=10
    machine b cpu=2 memory=1
    job slow cpu=6 memory=6 priority=1 shutdown=1h
    job quick cpu=2 memory=2 priority=2 shutdown=20s
    job old cpu=2 memory=2 priority=3 shutdown=10m
    job web cpu=2 memory=1 priority=50 shutdown=1m
    job big cpu=8 memory=8 priority=90 at=10s
    job pay cpu=2 memory=1 priority=80 at=20s within=5s
    """
  check_waits(
    input,
    "",
    """
      slow a 0.000s 1 -
      quick a 0.000s 1 -
      old a 0.000s 1 -
      web b 0.000s 0 -
      big a 3600.000s 0 -
      pay a 10.000s 0 missed
      """,
  )
}

test "a job that's sent to spare space starts, though a less important one comes with it"
    with scenarios {
  input = """
    machine a cpu=10 memory=10
    job slow cpu=5 memory=5 priority=1 shutdown=1h
    job quick cpu=3 memory=3 priority=2 shutdown=30s
    job big cpu=5 memory=5 priority=90 at=10s
    job pay cpu=2 memory=2 priority=80 at=20s within=5s
    job mail cpu=3 memory=3 priority=50 at=20s within=1m
    """
  check_waits(
    input,
    "",
    """
      slow a 0.000s 1 -
      quick a 0.000s 1 -
      big a 3600.000s 0 -
      pay a 0.000s 0 met
      mail a 30.000s 0 met
      """,
  )
}

test "a job whose victim exits at once starts too, and the next one's plan counts on that"
    with scenarios {
  // If mail's plan had big start in pay's space, it would be late on a, and evict web instead.
  input = """
    machine a cpu=10 memory=10
    machine b cpu=3 memory=2
    job slow cpu=5 memory=5 priority=1 shutdown=1h
    job instant cpu=2 memory=2 priority=2 at=2s
    job quick cpu=3 memory=3 priority=3 shutdown=30s
    job web cpu=3 memory=2 priority=20 shutdown=1m
    job big cpu=5 memory=5 priority=90 at=10s
    job pay cpu=2 memory=2 priority=80 at=20s within=5s
    job mail cpu=3 memory=2 priority=50 at=20s within=1m
    """
  check_waits(
    input,
    "",
    """
      slow a 0.000s 1 -
      instant a 0.000s 1 -
      quick a 0.000s 1 -
      web b 0.000s 0 -
      big a 3600.000s 0 -
      pay a 0.000s 0 met
      mail a 30.000s 0 met
      """,
  )
}

test "a job that was made late has no claim on the space of an equal that's placed in time"
    with scenarios {
  input = """
    machine a cpu=19 memory=19
    job slow cpu=12 memory=12 priority=1 shutdown=1h
    job quick cpu=5 memory=5 priority=2 shutdown=5m
    job brief cpu=2 memory=2 priority=95 runs=2m
    job big cpu=8 memory=8 priority=50 at=10s
    job first cpu=5 memory=5 priority=50 at=20s within=10m
    job top cpu=2 memory=2 priority=90 at=30s
    job pay cpu=2 memory=2 priority=50 at=40s within=10m
    """
  check_waits(
    input,
    "",
    """
      slow a 0.000s 1 -
      quick a 0.000s 1 -
      brief a 0.000s 0 -
      big a 3600.000s 0 -
      first a 3590.000s 0 missed
      top a 90.000s 0 -
      pay a 280.000s 0 met
      """,
  )

  // With no such equal, it's in time again once brief has finished.
  check_waits(
    input.cut_text("\njob pay").0,
    "",
    """
      slow a 0.000s 1 -
      quick a 0.000s 1 -
      brief a 0.000s 0 -
      big a 3600.000s 0 -
      first a 300.000s 0 met
      top a 90.000s 0 -
      """,
  )
}

test "a job's space is kept from an equal that only comes to wait past its due time later"
    with scenarios {
  // Top delays big, but not pay. Once brief has finished, big could start in pay's space.
  input = """
    machine a cpu=21 memory=21
    job slow cpu=11 memory=11 priority=1 shutdown=1h
    job quick cpu=8 memory=8 priority=2 shutdown=5m
    job brief cpu=2 memory=2 priority=95 runs=2m
    job wide cpu=12 memory=12 priority=3 at=5s
    job big cpu=6 memory=6 priority=50 at=10s
    job pay cpu=2 memory=2 priority=50 at=20s within=10m
    job top cpu=3 memory=3 priority=90 at=30s
    """
  check_waits(
    input,
    "",
    """
      slow a 0.000s 1 -
      quick a 0.000s 1 -
      brief a 0.000s 0 -
      wide - - 0 -
      big a 3595.000s 0 -
      pay a 100.000s 0 met
      top a 275.000s 0 -
      """,
  )
}

// At 60s, pay can move to b. Evicting web there for low would let big start in pay's new space.
const crowded_move = """
  machine a cpu=2 memory=2
  machine b cpu=13 memory=13
  job old cpu=2 memory=2 priority=1 shutdown=2m
  job slow cpu=6 memory=6 priority=2 shutdown=1h
  job web cpu=5 memory=5 priority=3
  job brief cpu=2 memory=2 priority=95 at=1s runs=59s
  job big cpu=6 memory=6 priority=90 at=10s
  job pay cpu=2 memory=2 priority=80 at=20s
  job mid cpu=2 memory=2 priority=20 at=1m
  job low cpu=1 memory=1 priority=10 at=1m
  """

test "placing less important jobs or equals doesn't cost a moving job its new space"
    with scenarios {
  first = "old a 0.000s 1 -\nslow b 0.000s 1 -\nweb b 0.000s 1 -\nbrief b 0.000s 0 -"
  last = "mid b 0.000s 0 -\nlow b 0.000s 0 -"
  check_waits(crowded_move, "", "{first}\nbig b 3600.000s 0 -\npay b 40.000s 0 -\n{last}")

  equals = crowded_move
    .replace("at=20s", "at=20s within=3m")
    .replace("priority=20", "priority=80")
    .replace("priority=10", "priority=80")
  check_waits(equals, "", "{first}\nbig b 3600.000s 0 -\npay b 40.000s 0 met\n{last}")
}

test "on the default network too, a job that's told to move starts on its new machine"
    with scenarios {
  input = crowded_move.replace("at=1m", "at=60.15s")
  with_tool(() => {
    var moves = 0
    for seed in 0..100 {
      output = run_command("--seed {seed}", input: input).stdout
      if output.contains("scheduler moves pay from a to b") {
        moves += 1
        expect output.contains("sends pay to b, where its space is reserved")
        expect output.lines()
          .any(line => line.starts_with("   6") and line.contains("b starts pay"))
      }
    }

    expect moves > 30
  })
}

test "a plan doesn't count a hold as started, if the job's order is in time to go before it"
    with scenarios {
  // Top takes the hold of wide, which small was waiting behind. Pay's order comes with top's.
  input = """
    machine a cpu=8 memory=8
    machine b cpu=1 memory=1
    job web cpu=1 memory=1 priority=30
    job quick cpu=2 memory=2 priority=1 shutdown=1m
    job slow cpu=2 memory=2 priority=2 shutdown=1h
    job wide cpu=6 memory=6 priority=50 at=5s
    job small cpu=1 memory=1 priority=40 shutdown=1m at=6s
    job top cpu=3 memory=3 priority=90 at=10s
    job pay cpu=1 memory=1 priority=80 at=10s
    """
  rows = """
    web b 0.000s 0 -
    quick a 0.000s 1 -
    slow a 0.000s 1 -
    wide - - 0 -
    small - - 0 -
    top a 0.000s 0 -
    pay a 0.000s 0
    """
  check_waits(input, "--until 20s", "{rows} -")
  check_waits("{input} within=5s", "--until 20s", "{rows} met")
}
