// What's reported of each job's wait, and of whether it met its limit.
import server/scenarios
import ./command { check_output, check_waits, perfect }

test "--waits gives the first start, and counts only the evictions of a running job"
    with scenarios {
  input = """
    machine a cpu=4 memory=4
    job low cpu=4 memory=4 priority=1 shutdown=5s within=0s
    job middle cpu=4 memory=4 priority=5 at=10s runs=1s within=5999ms
    job high cpu=4 memory=4 priority=9 at=12s runs=1s within=3s
    job again cpu=4 memory=4 priority=9 at=1m
    """
  check_waits(
    input,
    "",
    """
      low a 0.000s 2 met
      middle a 6.000s 0 missed
      high a 3.000s 0 met
      again a 5.000s 0 -
      """,
  )
}

test "a limit is open only if the run is stopped before it's due" with scenarios {
  input = """
    machine a cpu=12 memory=12
    job slow cpu=8 memory=8 priority=1 shutdown=1h
    job quick cpu=4 memory=4 priority=5 shutdown=1s
    job first cpu=4 memory=4 priority=90 at=10s
    job pay cpu=4 memory=4 priority=80 at=20s within=40s
    job wide cpu=12 memory=1 priority=70 at=30s within=31s
    job later cpu=1 memory=1 priority=70 at=5m within=0s
    """
  check_waits(
    input,
    "--until 1m",
    """
      slow a 0.000s 1 -
      quick a 0.000s 0 -
      first - - 0 -
      pay - - 0 missed
      wide - - 0 open
      later - - 0 open
      """,
  )
}

test "a job that's left waiting in a settled run has missed its limit" with scenarios {
  check_waits("job j cpu=1 memory=1 priority=1 within=1h", each("", "--until 1m"), "j - - 0 missed")
}

test "a stopped run says why each job waits, and which limits were missed" with scenarios {
  input = """
    machine a cpu=8 memory=8
    job old cpu=8 memory=8 priority=1 shutdown=1m within=0s
    job mail cpu=6 memory=2 priority=50 at=5s within=10s
    job pay cpu=6 memory=2 priority=90 at=10s within=2m
    job small cpu=2 memory=2 priority=10 at=15s
    job huge cpu=9 memory=1 priority=99 at=15s
    job night cpu=1 memory=1 priority=5 at=1h
    """
  output = """
        0.000s  old (priority 1) arrives, and needs 8 cpu and 8 memory
        0.000s  scheduler sends old to a, which has room
        0.000s  a starts old
        5.000s  mail (priority 50) arrives, and needs 6 cpu and 2 memory
        5.000s  scheduler sends mail to a, in place of old: no machine has room, and no other could make it by 65.000s
        5.000s  scheduler can't meet the limit of mail as things stand: it's due at 15.000s, and should start at 65.000s
        5.000s  a evicts old (priority 1) for mail (priority 50), which would otherwise be 6 cpu and 2 memory short
        5.000s  a holds 6 cpu and 2 memory for mail
       10.000s  pay (priority 90) arrives, and needs 6 cpu and 2 memory
       10.000s  scheduler sends pay to a, in place of mail: no machine has room, and no other could make it by 130.000s
       10.000s  a takes back the hold of mail (priority 50) for pay (priority 90), which would otherwise be 4 cpu short
       10.000s  a holds 6 cpu and 2 memory for pay
       10.000s  scheduler hears that mail is off a, and queues it again
       10.000s  scheduler can't place mail: jobs at least as important leave no room. The closest is a, 4 cpu short beside pay
       10.000s  scheduler can't meet the limit of mail as things stand: it's due at 15.000s, and has no place yet
       15.000s  small (priority 10) arrives, and needs 2 cpu and 2 memory
       15.000s  huge (priority 99) arrives, and needs 9 cpu and 1 memory
       15.000s  scheduler can't place huge: no machine is large enough, even when empty
       15.000s  scheduler sends small to a, where room is being freed
       15.000s  a holds 2 cpu and 2 memory for small

    Stopped at 20.000s. Messages: 12 sent, 0 lost, 0 repeated.

    machine  cpu  memory  running
    a        8/8     8/8  -

    Jobs: 0 running, 0 finished, 6 waiting.
      old (priority 1) was evicted, and is shutting down on a until 65.000s
      mail (priority 50) is queued: jobs at least as important leave no room. The closest is a, 4 cpu short beside pay
      pay (priority 90) has space held on a, and waits for old to shut down, by 65.000s
      small (priority 10) has space held on a, behind pay, and waits for old to shut down, by 65.000s
      huge (priority 99) is queued: no machine is large enough, even when empty
      night (priority 5) doesn't arrive until 3600.000s

    Limits: 1 met, 1 missed, 1 open.
      mail (priority 50) was due at 15.000s, and hasn't started

    """
  check_output(input, "{perfect} --until 20s", output)
}
