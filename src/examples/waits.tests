// What's reported of each job's first start, and of whether that met its limit.
import server/scenarios
import ./command { check_waits }

test "--waits gives the first start, and counts only the evictions of a running job"
    with scenarios {
  input = """
    machine a cpu=4 memory=4
    job low cpu=4 memory=4 priority=1 shutdown=5s within=0s
    job middle cpu=4 memory=4 priority=5 at=10s runs=1s within=5999ms
    job high cpu=4 memory=4 priority=9 at=12s runs=1s within=3s
    job again cpu=4 memory=4 priority=9 at=1m
    """
  check_waits(
    input,
    "",
    """
      low a 0.000s 2 met
      middle a 6.000s 0 missed
      high a 3.000s 0 met
      again a 5.000s 0 -
      """,
  )
}

test "a limit is open only if the run is stopped before it's due" with scenarios {
  input = """
    machine a cpu=12 memory=12
    job slow cpu=8 memory=8 priority=1 shutdown=1h
    job quick cpu=4 memory=4 priority=5 shutdown=1s
    job first cpu=4 memory=4 priority=90 at=10s
    job pay cpu=4 memory=4 priority=80 at=20s within=40s
    job wide cpu=12 memory=1 priority=70 at=30s within=31s
    job later cpu=1 memory=1 priority=70 at=5m within=0s
    """
  check_waits(
    input,
    "--until 1m",
    """
      slow a 0.000s 1 -
      quick a 0.000s 0 -
      first - - 0 -
      pay - - 0 missed
      wide - - 0 open
      later - - 0 open
      """,
  )
}

test "a job that's left waiting in a settled run has missed its limit" with scenarios {
  check_waits("job j cpu=1 memory=1 priority=1 within=1h", each("", "--until 1m"), "j - - 0 missed")
}
