// A job goes ahead of the holds in front of it, in space that they won't need.
import server/scenarios { run_command }
import ../main { with_tool }
import ./command { check_waits, perfect }

test "a small job starts beside a hold that waits for a slow shutdown" with scenarios {
  input = """
    machine a cpu=10 memory=10
    job slow cpu=6 memory=6 priority=1 shutdown=1h
    job big cpu=7 memory=7 priority=90 at=10s
    job small cpu=2 memory=2 priority=10 at=20s
    """
  check_waits(
    input,
    "",
    """
      slow a 0.000s 1 -
      big a 3600.000s 0 -
      small a 0.000s 0 -
      """,
  )
}

test "the timeline says whom a job went ahead of" with scenarios {
  input = """
    machine a cpu=12 memory=12
    job slow cpu=10 memory=10 priority=1 shutdown=1h
    job medium cpu=3 memory=3 priority=50 at=10s
    job big cpu=5 memory=5 priority=90 at=15s
    job small cpu=2 memory=2 priority=10 at=20s
    """
  with_tool(() => {
    expect run_command(perfect, input: input).stdout.lines().filter(line => line.contains("starts"))
      == [
        "    0.000s  a starts slow",
        "   20.000s  a starts small ahead of big and medium, in spare space",
        " 3610.000s  a starts big",
        " 3610.000s  a starts medium",
      ]
  })
}

test "idle space that a hold needs isn't spare" with scenarios {
  input = """
    machine a cpu=12 memory=12
    job quick cpu=4 memory=4 priority=1 shutdown=1m
    job slow cpu=5 memory=5 priority=2 shutdown=1h
    job big cpu=6 memory=6 priority=90 at=20s within=1m
    job other cpu=3 memory=3 priority=50 at=30s
    job tiny cpu=1 memory=1 priority=10 at=40s
    """
  check_waits(
    input,
    "",
    """
      quick a 0.000s 1 -
      slow a 0.000s 1 -
      big a 60.000s 0 met
      other a 3600.000s 0 -
      tiny a 0.000s 0 -
      """,
  )
}

test "going ahead takes both processors and memory, and one that can't holds up nobody"
    with scenarios {
  input = """
    machine a cpu=12 memory=12
    job slow cpu=8 memory=11 priority=1 shutdown=1h
    job big cpu=8 memory=4 priority=90 at=10s
    job fat cpu=1 memory=2 priority=20 at=20s
    job thin cpu=1 memory=1 priority=10 at=30s
    """
  check_waits(
    input,
    "",
    """
      slow a 0.000s 1 -
      big a 3600.000s 0 -
      fat a 3590.000s 0 -
      thin a 0.000s 0 -
      """,
  )
}

test "the most important goes ahead first, and then the one admitted first" with scenarios {
  input = """
    machine a cpu=24 memory=24
    job slow cpu=21 memory=21 priority=1 shutdown=1h
    job brief cpu=3 memory=3 priority=95 runs=1m
    job big cpu=8 memory=8 priority=90 at=10s
    job low cpu=2 memory=2 priority=10 at=20s
    job second cpu=2 memory=2 priority=20 at=40s
    job first cpu=2 memory=2 priority=20 at=30s runs=2m
    """
  check_waits(
    input,
    "",
    """
      slow a 0.000s 1 -
      brief a 0.000s 0 -
      big a 3600.000s 0 -
      low a 3590.000s 0 -
      second a 140.000s 0 -
      first a 30.000s 0 -
      """,
  )
}

test "a job that went ahead is evicted like any other" with scenarios {
  input = """
    machine a cpu=10 memory=10
    job slow cpu=8 memory=8 priority=1 shutdown=1h
    job big cpu=8 memory=8 priority=90 at=10s
    job small cpu=2 memory=2 priority=10 shutdown=5s at=20s
    job mail cpu=2 memory=2 priority=50 at=1m
    """
  check_waits(
    input,
    "",
    """
      slow a 0.000s 1 -
      big a 3600.000s 0 -
      small a 0.000s 1 -
      mail a 5.000s 0 -
      """,
  )
}
