import ./holds { Route }
import ./network { Conditions }
import ./scenario
import ./scheduler { Pause }

const squeeze = """
  machine m cpu=8 memory=8
  job old cpu=8 memory=2 priority=1 shutdown=30s
  job urgent cpu=6 memory=1 priority=9 at=10s
  job filler cpu=2 memory=1 priority=2 at=11s
  job rival cpu=3 memory=1 priority=9 at=12s
  job giant cpu=9 memory=1 priority=99
  job late cpu=1 memory=1 priority=0 at=1h
  """

fn summary_at(until: Duration, conditions: Conditions, input: Str = squeeze) -> Text {
  given = scenario.parse(input)
  var stopped = Cluster.new(given, conditions), waited = Waits.new(given)
  stopped.run(until, (now, event) => waited.record(now, event))
  describe(given, stopped, waited)
}

test "each waiting job is given its reason" {
  expect summary_at(20s, Conditions {}) == """

    Stopped at 20.000s. Messages: 9 sent, 0 lost, 0 repeated.

    machine  cpu  memory  running
    m        8/8     2/8  -

    Jobs: 0 running, 0 finished, 6 waiting.
      old (priority 1) was evicted, and is shutting down on m until 40.000s
      urgent (priority 9) has space held on m, and waits for old to shut down, by 40.000s
      filler (priority 2) has space held on m, behind urgent, and waits for old to shut down, by 40.000s
      rival (priority 9) is queued: jobs at least as important leave no room. The closest is m, 1 cpu short beside urgent
      giant (priority 99) is queued: no machine is large enough, even when empty
      late (priority 0) doesn't arrive until 3600.000s

    """
}

test "a message that's missing is named as the reason" {
  expect summary_at(20s, Conditions { loss: 100 })
    .contains("urgent (priority 9) was sent to m, but the order hasn't got through yet")
  expect reason(scenario.parse(squeeze), 0, :report_missing(0))
    == "is off m, but the scheduler hasn't heard that yet"
}

test "a hold isn't said to wait for a victim that exits after it starts" {
  input = """
    machine m cpu=8 memory=8
    job slow cpu=4 memory=1 priority=1 shutdown=1h
    job quick cpu=4 memory=1 priority=2 shutdown=5s
    job first cpu=4 memory=1 priority=5 at=1s
    job second cpu=4 memory=1 priority=9 at=2s
    """
  expect summary_at(3s, Conditions {}, input).lines().last_items(2) == [
    "  first (priority 5) has space held on m, behind second, and waits for slow and quick to shut down, by 3601.000s",
    "  second (priority 9) has space held on m, and waits for quick to shut down, by 7.000s",
  ]
}

test "each reason names its own machine" {
  given = scenario.parse("{squeeze}\nmachine n cpu=8 memory=8")
  expect reason(given, 2, :order_missing(1))
    == "was sent to n, but the order hasn't got through yet"
  expect reason(given, 2, :report_missing(1)) == "is off n, but the scheduler hasn't heard that yet"
  expect reason(given, 2, :shutting_down(1, 4s))
    == "was evicted, and is shutting down on n until 4.000s"
  expect reason(given, 2, :held(1, Holdup { leavers: [0], clear_at: 4s, ahead: [3] }))
    == "has space held on n, behind rival, and waits for old to shut down, by 4.000s"
}

test "limits are counted, and each missed one is named" {
  input = """
    machine small cpu=1 memory=1
    machine m cpu=8 memory=8
    job old cpu=8 memory=1 priority=1 shutdown=30s within=0s
    job late cpu=8 memory=1 priority=9 at=10s within=29s
    job stuck cpu=8 memory=1 priority=5 at=20s within=40s
    job hopeful cpu=8 memory=1 priority=5 at=20s within=41s
    job plain cpu=8 memory=1 priority=5 at=20s
    job future cpu=1 memory=1 priority=5 at=1h within=0s
    job distant cpu=1 memory=1 priority=5 at=10000y within=10000y
    """
  expect summary_at(1m, Conditions {}, input).lines().last_items(4) == [
    "",
    "Limits: 1 met, 2 missed, 3 open.",
    "  late (priority 9) was due at 39.000s, and started on m at 40.000s",
    "  stuck (priority 5) was due at 60.000s, and hasn't started",
  ]
}

test "a moving job says what it waits for" {
  given = scenario.parse("{squeeze}\nmachine n cpu=8 memory=8")
  route = Route { from: 1, to: 0 }
  held: Wait = :held(1, Holdup { leavers: [0], clear_at: 4s, ahead: [] })
  holding = "has space held on n, and waits for old to shut down, by 4.000s"
  expect reason(given, 1, :moving(held, Moving { route, awaited: :reservation }))
    == "{holding}. It's moving to m, and waits for word that m has reserved its space"
  expect reason(given, 1, :moving(held, Moving { route, awaited: :withdrawal }))
    == "{holding}. It's moving to m, and waits for n to get the order to give it up"

  outranked = Moving { route, awaited: :departure, is_outranked: true }
  expect reason(given, 1, :moving(:report_missing(1), outranked))
    == "is off n, but the scheduler hasn't heard that yet. It's moving to m, "
      + "where a more important job has taken its space, and waits for word that n has given it up"
}

test "a hold that will go ahead isn't said to wait for what the hold in front needs" {
  input = """
    machine a cpu=12 memory=12
    job slow cpu=8 memory=8 priority=1 shutdown=1h
    job quick cpu=4 memory=4 priority=2 shutdown=30s
    job big cpu=6 memory=6 priority=90 at=10s
    job pay cpu=4 memory=4 priority=80 at=20s
    job mail cpu=2 memory=2 priority=70 at=25s
    """
  expect summary_at(30s, Conditions {}, input).lines().last_items(3) == [
    "  big (priority 90) has space held on a, and waits for slow and quick to shut down, by 3610.000s",
    "  pay (priority 80) has space held on a, and waits for quick to shut down, by 50.000s",
    "  mail (priority 70) has space held on a, behind big and pay, and waits for slow and quick to shut down, by 3610.000s",
  ]
}

test "a job that waits for another's move says so" {
  given = scenario.parse("{squeeze}\nmachine n cpu=8 memory=8")
  paused: Wait = :paused(Pause { job: 2, machine: 1, mover: 1 })
  expect reason(given, 2, paused) == "is queued: an eviction on n could undo the move of urgent"
  expect reason(given, 0, paused)
    == "is queued behind filler: an eviction on n could undo the move of urgent"
}
