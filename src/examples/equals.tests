// The space that a job needs to meet its limit is kept from its equals.
import server/scenarios
import ./command { check_waits }

// Once brief finishes, big could start in the space that pay was going to go ahead in.
const contested = """
  machine a cpu=12 memory=12
  job slow cpu=6 memory=6 priority=1 shutdown=1h
  job quick cpu=3 memory=3 priority=2 shutdown=30s
  job brief cpu=3 memory=3 priority=95 runs=40s
  job big cpu=6 memory=6 priority=80 at=10s
  job pay cpu=3 memory=3 priority=80 at=20s within=1m
  """

test "an equal hold only loses its turn to a limit that depends on going ahead of it"
    with scenarios {
  others = "slow a 0.000s 1 -\nquick a 0.000s 1 -\nbrief a 0.000s 0 -"
  check_waits(contested, "", "{others}\nbig a 3600.000s 0 -\npay a 20.000s 0 met")

  in_turn = "{others}\nbig a 40.000s 0 -\npay a 3590.000s 0"
  check_waits(contested.replace(" within=1m", ""), "", "{in_turn} -")
  check_waits(contested.replace("within=1m", "within=2h"), "", "{in_turn} met")
  check_waits(contested.replace("80 at=10s", "81 at=10s"), "", "{in_turn} missed")
}

test "a job's space is kept from an equal that only comes to wait past its due time later"
    with scenarios {
  // Top delays big, but not pay. Once brief has finished, big could start in pay's space.
  input = """
    machine a cpu=21 memory=21
    job slow cpu=11 memory=11 priority=1 shutdown=1h
    job quick cpu=8 memory=8 priority=2 shutdown=5m
    job brief cpu=2 memory=2 priority=95 runs=2m
    job wide cpu=12 memory=12 priority=3 at=5s
    job big cpu=6 memory=6 priority=50 at=10s
    job pay cpu=2 memory=2 priority=50 at=20s within=10m
    job top cpu=3 memory=3 priority=90 at=30s
    """
  check_waits(
    input,
    "",
    """
      slow a 0.000s 1 -
      quick a 0.000s 1 -
      brief a 0.000s 0 -
      wide - - 0 -
      big a 3595.000s 0 -
      pay a 100.000s 0 met
      top a 275.000s 0 -
      """,
  )
}

test "a job that was made late has no claim on the space of an equal that's placed in time"
    with scenarios {
  input = """
    machine a cpu=19 memory=19
    job slow cpu=12 memory=12 priority=1 shutdown=1h
    job quick cpu=5 memory=5 priority=2 shutdown=5m
    job brief cpu=2 memory=2 priority=95 runs=2m
    job big cpu=8 memory=8 priority=50 at=10s
    job first cpu=5 memory=5 priority=50 at=20s within=10m
    job top cpu=2 memory=2 priority=90 at=30s
    job pay cpu=2 memory=2 priority=50 at=40s within=10m
    """
  check_waits(
    input,
    "",
    """
      slow a 0.000s 1 -
      quick a 0.000s 1 -
      brief a 0.000s 0 -
      big a 3600.000s 0 -
      first a 3590.000s 0 missed
      top a 90.000s 0 -
      pay a 280.000s 0 met
      """,
  )

  // With no such equal, it's in time again once brief has finished.
  check_waits(
    input.cut_text("\njob pay").0,
    "",
    """
      slow a 0.000s 1 -
      quick a 0.000s 1 -
      brief a 0.000s 0 -
      big a 3600.000s 0 -
      first a 300.000s 0 met
      top a 90.000s 0 -
      """,
  )
}
