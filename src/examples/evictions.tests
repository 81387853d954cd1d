// A job is only evicted if there's no room without that.
import server/scenarios { run_command }
import ../main { with_tool }
import ./command { check_waits, perfect }

test "a job that ends just as an urgent one arrives saves a victim elsewhere" with scenarios {
  input = """
    machine a cpu=4 memory=4
    machine b cpu=4 memory=4
    job brief cpu=4 memory=4 priority=5 runs=10s
    job batch cpu=4 memory=4 priority=1 shutdown=1h
    job urgent cpu=4 memory=4 priority=4 at=10s
    """
  with_tool(() => {
    expect run_command(perfect, input: input).stdout.lines()[6..11] == [
      "   10.000s  urgent (priority 4) arrives, and needs 4 cpu and 4 memory",
      "   10.000s  a finishes brief",
      "   10.000s  scheduler sends urgent to a, which has room",
      "   10.000s  a starts urgent",
      "",
    ]
  })
}

test "nobody is evicted for want of the space that a hold is just giving up" with scenarios {
  input = """
    machine a cpu=4 memory=4
    machine b cpu=4 memory=4
    machine c cpu=4 memory=4
    job keeper cpu=4 memory=4 priority=95 runs=1m
    job bystander cpu=4 memory=4 priority=6
    job slow cpu=4 memory=4 priority=5 shutdown=1h
    job pay cpu=4 memory=4 priority=90 at=10s
    job mail cpu=4 memory=4 priority=50 at=1m
    """
  check_waits(
    input,
    "",
    """
      keeper a 0.000s 0 -
      bystander b 0.000s 0 -
      slow c 0.000s 1 -
      pay a 50.000s 0 -
      mail c 3550.000s 0 -
      """,
  )
}
