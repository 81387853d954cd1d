// How a start limit changes a job's machine or victims, and when it doesn't.
import server/scenarios
import ./command { check_output, check_waits, perfect }

test "a limit passes over a victim that's too slow" with scenarios {
  input = """
    machine a cpu=8 memory=8
    job slow cpu=4 memory=4 priority=1 shutdown=10m
    job quick cpu=4 memory=4 priority=5 shutdown=30s
    job pay cpu=4 memory=4 priority=90 at=10s runs=1m within=30s
    job mail cpu=4 memory=4 priority=80 at=5m
    """
  check_waits(
    input,
    "",
    """
      slow a 0.000s 1 -
      quick a 0.000s 1 -
      pay a 30.000s 0 met
      mail a 340.000s 0 -
      """,
  )
}

test "an eviction beats room that's freed too late, but not room that's in time" with scenarios {
  input = """
    machine a cpu=12 memory=12
    machine b cpu=4 memory=4
    machine c cpu=4 memory=4
    job big cpu=12 memory=12 priority=1 shutdown=1h
    job web cpu=4 memory=4 priority=20 shutdown=1s
    job api cpu=4 memory=4 priority=30 shutdown=1s
    job first cpu=4 memory=4 priority=90 at=10s
    job soon cpu=4 memory=4 priority=80 at=20s within=1m
    job patient cpu=4 memory=4 priority=70 at=20s within=2h
    """
  check_waits(
    input,
    "",
    """
      big a 0.000s 1 -
      web c 0.000s 1 -
      api b 0.000s 0 -
      first a 3600.000s 0 -
      soon c 1.000s 0 met
      patient a 3590.000s 0 met
      """,
  )
}

test "a limit that can't be met gets the earliest start" with scenarios {
  input = """
    machine a cpu=4 memory=4
    machine b cpu=4 memory=4
    machine c cpu=4 memory=4
    job peer cpu=4 memory=4 priority=90
    job medium cpu=4 memory=4 priority=50 shutdown=11s
    job slow cpu=4 memory=4 priority=1 shutdown=1h
    job pay cpu=4 memory=4 priority=90 at=10s runs=2h within=10s
    job huge cpu=5 memory=1 priority=99 within=9h
    """
  check_waits(
    input,
    "",
    """
      peer a 0.000s 0 -
      medium b 0.000s 1 -
      slow c 0.000s 1 -
      pay b 11.000s 0 missed
      huge - - 0 missed
      """,
  )
}

test "a limit is met by going ahead, with no eviction elsewhere" with scenarios {
  input = """
    machine a cpu=12 memory=12
    machine b cpu=2 memory=2
    job slow cpu=8 memory=8 priority=1 shutdown=1h
    job web cpu=2 memory=2 priority=5 shutdown=1s
    job big cpu=8 memory=8 priority=90 at=10s
    job pay cpu=2 memory=2 priority=80 at=20s within=5s
    """
  check_waits(
    input,
    "",
    """
      slow a 0.000s 1 -
      web b 0.000s 0 -
      big a 3600.000s 0 -
      pay a 0.000s 0 met
      """,
  )
}

test "a limit is met by going ahead after a quick shutdown" with scenarios {
  input = """
    machine a cpu=12 memory=12
    machine b cpu=4 memory=4
    job slow cpu=8 memory=8 priority=1 shutdown=1h
    job quick cpu=4 memory=4 priority=2 shutdown=30s
    job web cpu=4 memory=4 priority=20 shutdown=1s
    job big cpu=6 memory=6 priority=90 at=10s
    job pay cpu=4 memory=4 priority=80 at=20s within=1m
    """
  check_waits(
    input,
    "",
    """
      slow a 0.000s 1 -
      quick a 0.000s 1 -
      web b 0.000s 0 -
      big a 3600.000s 0 -
      pay a 30.000s 0 met
      """,
  )
}

test "a limit keeps the usual victim, however slow, if the job needn't wait for it" with scenarios {
  input = """
    machine a cpu=10 memory=10
    machine b cpu=2 memory=1
    job slow cpu=6 memory=6 priority=1 shutdown=1h
    job old cpu=2 memory=2 priority=2 shutdown=10m
    job web cpu=2 memory=1 priority=50 shutdown=1m
    job big cpu=8 memory=8 priority=90 at=10s
    job pay cpu=2 memory=1 priority=80 at=20s within=5s
    """
  check_waits(
    input,
    "",
    """
      slow a 0.000s 1 -
      old a 0.000s 1 -
      web b 0.000s 0 -
      big a 3600.000s 0 -
      pay a 0.000s 0 met
      """,
  )
}

test "a limit that can't be met doesn't make its job later still" with scenarios {
  input = """
    machine a cpu=10 memory=10
    machine b cpu=2 memory=1
    job slow cpu=6 memory=6 priority=1 shutdown=1h
    job quick cpu=2 memory=2 priority=2 shutdown=20s
    job old cpu=2 memory=2 priority=3 shutdown=10m
    job web cpu=2 memory=1 priority=50 shutdown=1m
    job big cpu=8 memory=8 priority=90 at=10s
    job pay cpu=2 memory=1 priority=80 at=20s within=5s
    """
  check_waits(
    input,
    "",
    """
      slow a 0.000s 1 -
      quick a 0.000s 1 -
      old a 0.000s 1 -
      web b 0.000s 0 -
      big a 3600.000s 0 -
      pay a 10.000s 0 missed
      """,
  )
}

test "a job that has started is placed like any other" with scenarios {
  input = """
    machine a cpu=8 memory=4
    machine b cpu=4 memory=8
    job slow cpu=5 memory=2 priority=1 shutdown=10m
    job quick cpu=3 memory=2 priority=5 shutdown=1s at=1s
    job pay cpu=3 memory=2 priority=50 shutdown=2s within=0s
    job top cpu=4 memory=8 priority=90 at=10s
    """
  check_waits(
    input,
    "",
    """
      slow a 0.000s 1 -
      quick a 0.000s 0 -
      pay b 0.000s 1 met
      top b 2.000s 0 -
      """,
  )
}

test "the timeline says what a limit changed, and that it can't be met" with scenarios {
  input = """
    machine a cpu=4 memory=4
    machine b cpu=4 memory=4
    job web cpu=4 memory=4 priority=20 shutdown=30s
    job slow cpu=4 memory=4 priority=1 shutdown=10m
    job pay cpu=4 memory=4 priority=90 at=10s within=5s
    """
  output = """
        0.000s  web (priority 20) arrives, and needs 4 cpu and 4 memory
        0.000s  slow (priority 1) arrives, and needs 4 cpu and 4 memory
        0.000s  scheduler sends web to a, which has room
        0.000s  scheduler sends slow to b, which has room
        0.000s  a starts web
        0.000s  b starts slow
       10.000s  pay (priority 90) arrives, and needs 4 cpu and 4 memory
       10.000s  scheduler sends pay to a, in place of web: no machine has room, and no other could make it by 40.000s. Without its limit, it would replace slow on b, and wait 10m0s
       10.000s  scheduler can't meet the limit of pay as things stand: it's due at 15.000s, and should start at 40.000s
       10.000s  a evicts web (priority 20) for pay (priority 90), which would otherwise be 4 cpu and 4 memory short
       10.000s  a holds 4 cpu and 4 memory for pay
       40.000s  a has shut down web
       40.000s  a starts pay
       40.000s  scheduler hears that web is off a, and queues it again
       40.000s  scheduler sends web to b, in place of slow: no machine has room, and no other could make it
       40.000s  b evicts slow (priority 1) for web (priority 20), which would otherwise be 4 cpu and 4 memory short
       40.000s  b holds 4 cpu and 4 memory for web
      640.000s  b has shut down slow
      640.000s  b starts web
      640.000s  scheduler hears that slow is off b, and queues it again
      640.000s  scheduler can't place slow: jobs at least as important leave no room. The closest is a, 4 cpu and 4 memory short beside pay

    Settled at 640.000s. Messages: 16 sent, 0 lost, 0 repeated.

    machine  cpu  memory  running
    a        4/4     4/4  pay
    b        4/4     4/4  web

    Jobs: 2 running, 0 finished, 1 waiting.
      slow (priority 1) is queued: jobs at least as important leave no room. The closest is a, 4 cpu and 4 memory short beside pay

    Limits: 0 met, 1 missed, 0 open.
      pay (priority 90) was due at 15.000s, and started on a at 40.000s

    """
  check_output(input, perfect, output)
}
