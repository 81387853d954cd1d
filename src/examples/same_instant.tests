// When orders reach a machine together, each job still starts as it was planned to.
import server/scenarios
import ./command { check_waits }

test "a job that's sent to spare space starts, though a less important one comes with it"
    with scenarios {
  input = """
    machine a cpu=10 memory=10
    job slow cpu=5 memory=5 priority=1 shutdown=1h
    job quick cpu=3 memory=3 priority=2 shutdown=30s
    job big cpu=5 memory=5 priority=90 at=10s
    job pay cpu=2 memory=2 priority=80 at=20s within=5s
    job mail cpu=3 memory=3 priority=50 at=20s within=1m
    """
  check_waits(
    input,
    "",
    """
      slow a 0.000s 1 -
      quick a 0.000s 1 -
      big a 3600.000s 0 -
      pay a 0.000s 0 met
      mail a 30.000s 0 met
      """,
  )
}

test "a job whose victim exits at once starts too, and the next one's plan counts on that"
    with scenarios {
  // If mail's plan had big start in pay's space, it would be late on a, and evict web instead.
  input = """
    machine a cpu=10 memory=10
    machine b cpu=3 memory=2
    job slow cpu=5 memory=5 priority=1 shutdown=1h
    job instant cpu=2 memory=2 priority=2 at=2s
    job quick cpu=3 memory=3 priority=3 shutdown=30s
    job web cpu=3 memory=2 priority=20 shutdown=1m
    job big cpu=5 memory=5 priority=90 at=10s
    job pay cpu=2 memory=2 priority=80 at=20s within=5s
    job mail cpu=3 memory=2 priority=50 at=20s within=1m
    """
  check_waits(
    input,
    "",
    """
      slow a 0.000s 1 -
      instant a 0.000s 1 -
      quick a 0.000s 1 -
      web b 0.000s 0 -
      big a 3600.000s 0 -
      pay a 0.000s 0 met
      mail a 30.000s 0 met
      """,
  )
}

test "a plan doesn't count a hold as started, if the job's order is in time to go before it"
    with scenarios {
  // Top takes the hold of wide, which small was waiting behind. Pay's order comes with top's.
  input = """
    machine a cpu=8 memory=8
    machine b cpu=1 memory=1
    job web cpu=1 memory=1 priority=30
    job quick cpu=2 memory=2 priority=1 shutdown=1m
    job slow cpu=2 memory=2 priority=2 shutdown=1h
    job wide cpu=6 memory=6 priority=50 at=5s
    job small cpu=1 memory=1 priority=40 shutdown=1m at=6s
    job top cpu=3 memory=3 priority=90 at=10s
    job pay cpu=1 memory=1 priority=80 at=10s
    """
  rows = """
    web b 0.000s 0 -
    quick a 0.000s 1 -
    slow a 0.000s 1 -
    wide - - 0 -
    small - - 0 -
    top a 0.000s 0 -
    pay a 0.000s 0
    """
  check_waits(input, "--until 20s", "{rows} -")
  check_waits("{input} within=5s", "--until 20s", "{rows} met")
}
