// A message that's lost is sent again until it gets through, and one that's repeated counts once.
import server/scenarios
import ./command { check_output }

test "an order is sent again for as long as it's lost" with scenarios {
  input = """
    machine a cpu=4 memory=4
    job pay cpu=1 memory=1 priority=9
    """
  output = """
        0.000s  pay (priority 9) arrives, and needs 1 cpu and 1 memory
        0.000s  scheduler sends pay to a, which has room
        0.000s  network loses a's order for pay
        0.200s  network loses a's order for pay
        0.400s  network loses a's order for pay

    Stopped at 0.500s. Messages: 3 sent, 3 lost, 0 repeated.

    machine  cpu  memory  running
    a        0/4     0/4  -

    Jobs: 0 running, 0 finished, 1 waiting.
      pay (priority 9) was sent to a, but the order hasn't got through yet

    """
  check_output(input, "--loss 100 --until 500ms", output)
}

test "an eviction and a move get through a network that loses and repeats" with scenarios {
  input = """
    machine a cpu=4 memory=4
    machine b cpu=4 memory=4
    job keeper cpu=4 memory=4 priority=95 runs=1m
    job slow cpu=4 memory=4 priority=5 shutdown=1h
    job pay cpu=4 memory=4 priority=90 at=10s
    """
  output = """
        0.000s  keeper (priority 95) arrives, and needs 4 cpu and 4 memory
        0.000s  slow (priority 5) arrives, and needs 4 cpu and 4 memory
        0.000s  scheduler sends keeper to a, which has room
        0.000s  scheduler sends slow to b, which has room
        0.011s  a starts keeper
        0.011s  network loses a report from a
        0.020s  b starts slow
        0.211s  network loses a report from a
       10.000s  pay (priority 90) arrives, and needs 4 cpu and 4 memory
       10.000s  scheduler sends pay to b, in place of slow: no machine has room, and no other could make it
       10.030s  b evicts slow (priority 5) for pay (priority 90), which would otherwise be 4 cpu and 4 memory short
       10.030s  b holds 4 cpu and 4 memory for pay
       60.011s  a finishes keeper
       60.028s  scheduler asks a to reserve space for pay, which could start there at once
       60.028s  network loses a's order for pay
       60.238s  network loses a's order for pay
       60.258s  a reserves 4 cpu and 4 memory for pay
       60.259s  scheduler moves pay from b to a
       60.260s  b gives up its hold for pay
       60.290s  scheduler hears that pay is off b
       60.290s  scheduler sends pay to a, where its space is reserved
       60.339s  a starts pay
       60.339s  network loses a report from a
       60.539s  network loses a report from a
     3610.030s  b has shut down slow
     3610.047s  scheduler hears that slow is off b, and queues it again
     3610.047s  scheduler sends slow to b, which has room
     3610.060s  b starts slow
     3610.260s  network loses a report from b
     3610.460s  network loses a report from b

    Settled at 3610.735s. Messages: 43 sent, 12 lost, 1 repeated.

    machine  cpu  memory  running
    a        4/4     4/4  pay
    b        4/4     4/4  slow

    Jobs: 2 running, 1 finished, 0 waiting.

    """
  check_output(input, "--loss 40 --repeat 20 --seed 3", output)
}
