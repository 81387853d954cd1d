// A hold moves to a machine that could start it at once, and later orders don't undo that.
import server/scenarios { run_command }
import ../main { with_tool }
import ./command { check_output, check_waits, perfect }

const emptied = """
  machine a cpu=4 memory=4
  machine b cpu=4 memory=4
  job keeper cpu=4 memory=4 priority=95 runs=1m
  job slow cpu=4 memory=4 priority=5 shutdown=1h
  job pay cpu=4 memory=4 priority=90 at=10s
  job filler cpu=4 memory=4 priority=5 at=20s
  """

test "a hold moves to a machine that has emptied, ahead of a less important job" with scenarios {
  check_waits(
    emptied,
    "",
    """
      keeper a 0.000s 0 -
      slow b 0.000s 1 -
      pay a 50.000s 0 -
      filler b 3590.000s 0 -
      """,
  )
}

test "the timeline shows a move" with scenarios {
  with_tool(() => {
    expect run_command(perfect, input: emptied).stdout
        .lines()
        .filter(line => line.starts_with("   60.000s"))
      == [
        "   60.000s  a finishes keeper",
        "   60.000s  scheduler asks a to reserve space for pay, which could start there at once",
        "   60.000s  a reserves 4 cpu and 4 memory for pay",
        "   60.000s  scheduler moves pay from b to a",
        "   60.000s  scheduler sends filler to b, where room is being freed",
        "   60.000s  b gives up its hold for pay",
        "   60.000s  b holds 4 cpu and 4 memory for filler",
        "   60.000s  scheduler hears that pay is off b",
        "   60.000s  scheduler sends pay to a, where its space is reserved",
        "   60.000s  a starts pay",
      ]
  })
}

test "on a bad network too, the emptied machine goes to the held job" with scenarios {
  // The jobs arrive far enough apart for each to be placed before the next.
  input =
    emptied.replace("runs=1m", "runs=30m").replace("at=10s", "at=10m").replace("at=20s", "at=20m")
  with_tool(() => {
    for seed in 0..30 {
      output = run_command("--waits --loss 60 --repeat 30 --delay 2s --seed {seed}", input: input)
      homes = output.stdout.lines().map(line => line.words().list()[..2].join(" "))
      expect homes == ["job machine", "keeper a", "slow b", "pay a", "filler b"]
    }
  })
}

test "a hold moves to where it can go ahead" with scenarios {
  input = """
    machine a cpu=10 memory=10
    machine b cpu=2 memory=1
    job slow cpu=8 memory=8 priority=1 shutdown=1h
    job brief cpu=2 memory=2 priority=95 runs=1m
    job old cpu=2 memory=1 priority=1 shutdown=30m
    job big cpu=8 memory=8 priority=90 at=10s
    job small cpu=2 memory=1 priority=50 at=20s
    """
  check_waits(
    input,
    "",
    """
      slow a 0.000s 1 -
      brief a 0.000s 0 -
      old b 0.000s 1 -
      big a 3600.000s 0 -
      small a 40.000s 0 -
      """,
  )
}

// At 60s, pay can move to b. Evicting web there for low would let big start in pay's new space.
const crowded_move = """
  machine a cpu=2 memory=2
  machine b cpu=13 memory=13
  job old cpu=2 memory=2 priority=1 shutdown=2m
  job slow cpu=6 memory=6 priority=2 shutdown=1h
  job web cpu=5 memory=5 priority=3
  job brief cpu=2 memory=2 priority=95 at=1s runs=59s
  job big cpu=6 memory=6 priority=90 at=10s
  job pay cpu=2 memory=2 priority=80 at=20s
  job mid cpu=2 memory=2 priority=20 at=1m
  job low cpu=1 memory=1 priority=10 at=1m
  """

test "placing less important jobs or equals doesn't cost a moving job its new space"
    with scenarios {
  first = "old a 0.000s 1 -\nslow b 0.000s 1 -\nweb b 0.000s 1 -\nbrief b 0.000s 0 -"
  last = "mid b 0.000s 0 -\nlow b 0.000s 0 -"
  check_waits(crowded_move, "", "{first}\nbig b 3600.000s 0 -\npay b 40.000s 0 -\n{last}")

  equals = crowded_move
    .replace("at=20s", "at=20s within=3m")
    .replace("priority=20", "priority=80")
    .replace("priority=10", "priority=80")
  check_waits(equals, "", "{first}\nbig b 3600.000s 0 -\npay b 40.000s 0 met\n{last}")
}

test "on the default network too, a job that's told to move starts on its new machine"
    with scenarios {
  input = crowded_move.replace("at=1m", "at=60.15s")
  with_tool(() => {
    var moves = 0
    for seed in 0..100 {
      output = run_command("--seed {seed}", input: input).stdout
      if output.contains("scheduler moves pay from a to b") {
        moves += 1
        expect output.contains("sends pay to b, where its space is reserved")
        expect output.lines()
          .any(line => line.starts_with("   6") and line.contains("b starts pay"))
      }
    }

    expect moves > 30
  })
}

test "the timeline says that the queue waits for a move" with scenarios {
  output = """
        0.000s  old (priority 1) arrives, and needs 2 cpu and 2 memory
        0.000s  slow (priority 2) arrives, and needs 6 cpu and 6 memory
        0.000s  web (priority 3) arrives, and needs 5 cpu and 5 memory
        0.000s  scheduler sends web to b, which has room
        0.000s  scheduler sends slow to b, which has room
        0.000s  scheduler sends old to a, which has room
        0.000s  a starts old
        0.000s  b starts web
        0.000s  b starts slow
        1.000s  brief (priority 95) arrives, and needs 2 cpu and 2 memory
        1.000s  scheduler sends brief to b, which has room
        1.000s  b starts brief
       10.000s  big (priority 90) arrives, and needs 6 cpu and 6 memory
       10.000s  scheduler sends big to b, in place of slow: no machine has room, and no other could make it
       10.000s  b evicts slow (priority 2) for big (priority 90), which would otherwise be 6 cpu and 6 memory short
       10.000s  b holds 6 cpu and 6 memory for big
       20.000s  pay (priority 80) arrives, and needs 2 cpu and 2 memory
       20.000s  scheduler sends pay to a, in place of old: no machine has room, and the next best, b, would have to evict web (priority 3)
       20.000s  a evicts old (priority 1) for pay (priority 80), which would otherwise be 2 cpu and 2 memory short
       20.000s  a holds 2 cpu and 2 memory for pay
       60.000s  mid (priority 20) arrives, and needs 2 cpu and 2 memory
       60.000s  low (priority 10) arrives, and needs 1 cpu and 1 memory
       60.000s  b finishes brief
       60.000s  scheduler asks b to reserve space for pay, which could start there at once
       60.000s  b reserves 2 cpu and 2 memory for pay
       60.000s  scheduler moves pay from a to b
       60.000s  scheduler sends mid to a, where room is being freed
       60.000s  scheduler waits to place low and any job behind it: an eviction on b could undo the move of pay
       60.000s  a gives up its hold for pay
       60.000s  a holds 2 cpu and 2 memory for mid
       60.000s  scheduler hears that pay is off a
       60.000s  scheduler sends pay to b, where its space is reserved
       60.000s  scheduler sends low to b, in place of web: no machine has room, and no other could make it
       60.000s  scheduler asks b to reserve space for mid, which could start there at once
       60.000s  b starts pay ahead of big, in spare space
       60.000s  b evicts web (priority 3) for low (priority 10), which would otherwise be 1 cpu and 1 memory short
       60.000s  b reserves 2 cpu and 2 memory for mid
       60.000s  b has shut down web
       60.000s  b starts low ahead of big and mid, in spare space
       60.000s  scheduler hears that web is off b, and queues it again
       60.000s  scheduler moves mid from a to b
       60.000s  scheduler can't place web: jobs at least as important leave no room. The closest is b, 3 cpu and 3 memory short beside big, pay, low and mid
       60.000s  a gives up its hold for mid
       60.000s  scheduler hears that mid is off a
       60.000s  scheduler sends mid to b, where its space is reserved
       60.000s  b starts mid ahead of big, in spare space

    Stopped at 60.000s. Messages: 31 sent, 0 lost, 0 repeated.

    machine    cpu  memory  running
    a          2/2     2/2  -
    b        11/13   11/13  pay mid low

    Jobs: 3 running, 1 finished, 4 waiting.
      old (priority 1) was evicted, and is shutting down on a until 140.000s
      slow (priority 2) was evicted, and is shutting down on b until 3610.000s
      web (priority 3) is queued: jobs at least as important leave no room. The closest is b, 3 cpu and 3 memory short beside big, pay, low and mid
      big (priority 90) has space held on b, and waits for slow to shut down, by 3610.000s

    """
  check_output(crowded_move, "{perfect} --until 1m", output)
}
