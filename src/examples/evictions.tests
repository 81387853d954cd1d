// A job is only evicted if there's no room without that, and the timeline says why.
import server/scenarios { CommandResult, run_command }
import ../main { with_tool }
import ./command { check_waits, perfect }

test "a job that ends just as an urgent one arrives saves a victim elsewhere" with scenarios {
  input = """
    machine a cpu=4 memory=4
    machine b cpu=4 memory=4
    job brief cpu=4 memory=4 priority=5 runs=10s
    job batch cpu=4 memory=4 priority=1 shutdown=1h
    job urgent cpu=4 memory=4 priority=4 at=10s
    """
  with_tool(() => {
    expect run_command(perfect, input: input).stdout.lines()[6..11] == [
      "   10.000s  urgent (priority 4) arrives, and needs 4 cpu and 4 memory",
      "   10.000s  a finishes brief",
      "   10.000s  scheduler sends urgent to a, which has room",
      "   10.000s  a starts urgent",
      "",
    ]
  })
}

test "nobody is evicted for want of the space that a hold is just giving up" with scenarios {
  input = """
    machine a cpu=4 memory=4
    machine b cpu=4 memory=4
    machine c cpu=4 memory=4
    job keeper cpu=4 memory=4 priority=95 runs=1m
    job bystander cpu=4 memory=4 priority=6
    job slow cpu=4 memory=4 priority=5 shutdown=1h
    job pay cpu=4 memory=4 priority=90 at=10s
    job mail cpu=4 memory=4 priority=50 at=1m
    """
  check_waits(
    input,
    "",
    """
      keeper a 0.000s 0 -
      bystander b 0.000s 0 -
      slow c 0.000s 1 -
      pay a 50.000s 0 -
      mail c 3550.000s 0 -
      """,
  )
}

test "the timeline explains an eviction, and why its victim then has to wait" with scenarios {
  input = """
    machine a cpu=8 memory=8
    machine b cpu=6 memory=6
    job web cpu=6 memory=6 priority=20 shutdown=1s
    job batch cpu=5 memory=5 priority=1 shutdown=30s
    job logs cpu=2 memory=2 priority=2 shutdown=1m
    job pay cpu=6 memory=4 priority=90 at=10s runs=1m
    """
  output = """
        0.000s  web (priority 20) arrives, and needs 6 cpu and 6 memory
        0.000s  batch (priority 1) arrives, and needs 5 cpu and 5 memory
        0.000s  logs (priority 2) arrives, and needs 2 cpu and 2 memory
        0.000s  scheduler sends web to b, which has room
        0.000s  scheduler sends logs to a, which has room
        0.000s  scheduler sends batch to a, which has room
        0.000s  a starts logs
        0.000s  a starts batch
        0.000s  b starts web
       10.000s  pay (priority 90) arrives, and needs 6 cpu and 4 memory
       10.000s  scheduler sends pay to a, in place of batch: no machine has room, and the next best, b, would have to evict web (priority 20)
       10.000s  a evicts batch (priority 1) for pay (priority 90), which would otherwise be 5 cpu and 3 memory short
       10.000s  a holds 6 cpu and 4 memory for pay
       40.000s  a has shut down batch
       40.000s  a starts pay
       40.000s  scheduler hears that batch is off a, and queues it again
       40.000s  scheduler can't place batch: jobs at least as important leave no room. The closest is a, 5 cpu and 3 memory short beside logs and pay
      100.000s  a finishes pay
      100.000s  scheduler sends batch to a, which has room
      100.000s  a starts batch

    Settled at 100.000s. Messages: 15 sent, 0 lost, 0 repeated.

    machine  cpu  memory  running
    a        7/8     7/8  batch logs
    b        6/6     6/6  web

    Jobs: 3 running, 1 finished, 0 waiting.

    """
  with_tool(() => {
    scenarios.write_file("cluster.txt", input)
    expect run_command("cluster.txt {perfect}") == CommandResult { stdout: output }
  })
}
