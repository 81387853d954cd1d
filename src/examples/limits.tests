// How a start limit changes a job's machine or victims, and when it doesn't.
import server/scenarios
import ./command { check_waits }

test "a limit passes over a victim that's too slow" with scenarios {
  input = """
    machine a cpu=8 memory=8
    job slow cpu=4 memory=4 priority=1 shutdown=10m
    job quick cpu=4 memory=4 priority=5 shutdown=30s
    job pay cpu=4 memory=4 priority=90 at=10s runs=1m within=30s
    job mail cpu=4 memory=4 priority=80 at=5m
    """
  check_waits(
    input,
    "",
    """
      slow a 0.000s 1 -
      quick a 0.000s 1 -
      pay a 30.000s 0 met
      mail a 340.000s 0 -
      """,
  )
}

test "an eviction beats room that's freed too late, but not room that's in time" with scenarios {
  input = """
    machine a cpu=12 memory=12
    machine b cpu=4 memory=4
    machine c cpu=4 memory=4
    job big cpu=12 memory=12 priority=1 shutdown=1h
    job web cpu=4 memory=4 priority=20 shutdown=1s
    job api cpu=4 memory=4 priority=30 shutdown=1s
    job first cpu=4 memory=4 priority=90 at=10s
    job soon cpu=4 memory=4 priority=80 at=20s within=1m
    job patient cpu=4 memory=4 priority=70 at=20s within=2h
    """
  check_waits(
    input,
    "",
    """
      big a 0.000s 1 -
      web c 0.000s 1 -
      api b 0.000s 0 -
      first a 3600.000s 0 -
      soon c 1.000s 0 met
      patient a 3590.000s 0 met
      """,
  )
}

test "a limit that can't be met gets the earliest start" with scenarios {
  input = """
    machine a cpu=4 memory=4
    machine b cpu=4 memory=4
    machine c cpu=4 memory=4
    job peer cpu=4 memory=4 priority=90
    job medium cpu=4 memory=4 priority=50 shutdown=11s
    job slow cpu=4 memory=4 priority=1 shutdown=1h
    job pay cpu=4 memory=4 priority=90 at=10s runs=2h within=10s
    job huge cpu=5 memory=1 priority=99 within=9h
    """
  check_waits(
    input,
    "",
    """
      peer a 0.000s 0 -
      medium b 0.000s 1 -
      slow c 0.000s 1 -
      pay b 11.000s 0 missed
      huge - - 0 missed
      """,
  )
}

test "a limit is met by going ahead, with no eviction elsewhere" with scenarios {
  input = """
    machine a cpu=12 memory=12
    machine b cpu=2 memory=2
    job slow cpu=8 memory=8 priority=1 shutdown=1h
    job web cpu=2 memory=2 priority=5 shutdown=1s
    job big cpu=8 memory=8 priority=90 at=10s
    job pay cpu=2 memory=2 priority=80 at=20s within=5s
    """
  check_waits(
    input,
    "",
    """
      slow a 0.000s 1 -
      web b 0.000s 0 -
      big a 3600.000s 0 -
      pay a 0.000s 0 met
      """,
  )
}

test "a limit is met by going ahead after a quick shutdown" with scenarios {
  input = """
    machine a cpu=12 memory=12
    machine b cpu=4 memory=4
    job slow cpu=8 memory=8 priority=1 shutdown=1h
    job quick cpu=4 memory=4 priority=2 shutdown=30s
    job web cpu=4 memory=4 priority=20 shutdown=1s
    job big cpu=6 memory=6 priority=90 at=10s
    job pay cpu=4 memory=4 priority=80 at=20s within=1m
    """
  check_waits(
    input,
    "",
    """
      slow a 0.000s 1 -
      quick a 0.000s 1 -
      web b 0.000s 0 -
      big a 3600.000s 0 -
      pay a 30.000s 0 met
      """,
  )
}

test "a limit keeps the usual victim, however slow, if the job needn't wait for it" with scenarios {
  input = """
    machine a cpu=10 memory=10
    machine b cpu=2 memory=1
    job slow cpu=6 memory=6 priority=1 shutdown=1h
    job old cpu=2 memory=2 priority=2 shutdown=10m
    job web cpu=2 memory=1 priority=50 shutdown=1m
    job big cpu=8 memory=8 priority=90 at=10s
    job pay cpu=2 memory=1 priority=80 at=20s within=5s
    """
  check_waits(
    input,
    "",
    """
      slow a 0.000s 1 -
      old a 0.000s 1 -
      web b 0.000s 0 -
      big a 3600.000s 0 -
      pay a 0.000s 0 met
      """,
  )
}

test "a limit that can't be met doesn't make its job later still" with scenarios {
  input = """
    machine a cpu=10 memory=10
    machine b cpu=2 memory=1
    job slow cpu=6 memory=6 priority=1 shutdown=1h
    job quick cpu=2 memory=2 priority=2 shutdown=20s
    job old cpu=2 memory=2 priority=3 shutdown=10m
    job web cpu=2 memory=1 priority=50 shutdown=1m
    job big cpu=8 memory=8 priority=90 at=10s
    job pay cpu=2 memory=1 priority=80 at=20s within=5s
    """
  check_waits(
    input,
    "",
    """
      slow a 0.000s 1 -
      quick a 0.000s 1 -
      old a 0.000s 1 -
      web b 0.000s 0 -
      big a 3600.000s 0 -
      pay a 10.000s 0 missed
      """,
  )
}

test "a job that has started is placed like any other" with scenarios {
  input = """
    machine a cpu=8 memory=4
    machine b cpu=4 memory=8
    job slow cpu=5 memory=2 priority=1 shutdown=10m
    job quick cpu=3 memory=2 priority=5 shutdown=1s at=1s
    job pay cpu=3 memory=2 priority=50 shutdown=2s within=0s
    job top cpu=4 memory=8 priority=90 at=10s
    """
  check_waits(
    input,
    "",
    """
      slow a 0.000s 1 -
      quick a 0.000s 0 -
      pay b 0.000s 1 met
      top b 2.000s 0 -
      """,
  )
}
