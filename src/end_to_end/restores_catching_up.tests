// A restored mirror catches up with every member afresh, so it serves nothing stale.
import server/scenarios
import ../main { expect_play }

test "a restored mirror doesn't serve an image that was withdrawn while it was filling"
    with scenarios {
  script = """
    mirrors a b
    crash b
    join c
    wait 1m
    split a
    publish a 1/0/0 secret
    backup a
    withdraw a 1/0/0
    wait 1h
    restore c from a
    restart b
    wait 1m
    expect c filling
    heal
    wait 1m
    expect c serving
    expect c 1/0/0 absent
    """

  output = """
        0.000s  crash b
        0.000s  join c
        0.000s  wait 1m
       60.000s  split a
       60.000s  publish a 1/0/0 secret
       60.000s  backup a
       60.000s  withdraw a 1/0/0
       60.000s  wait 1h
     3660.000s  restore c from a
                | tiles in the backup: 1
     3660.000s  restart b
     3660.000s  wait 1m
     3720.000s  expect c filling
     3720.000s  heal
     3720.000s  wait 1m
     3780.000s  expect c serving
     3780.000s  expect c 1/0/0 absent
     3780.000s  the end: every mirror returns, the network settles and all markers expire
                | tile   a         b         c
                | 1/0/0  (absent)  (absent)  (absent)
    All rules held.
    """

  expect_play(script, output)
}

test "a restored mirror doesn't serve an image that was replaced while it was filling"
    with scenarios {
  script = """
    mirrors a b
    crash b
    join c
    wait 1m
    split a
    publish a 1/0/0 typo
    backup a
    publish a 1/0/0 fixed
    restore c from a
    restart b
    wait 1m
    expect c filling
    heal
    wait 1m
    expect c 1/0/0 shows fixed
    """

  output = """
        0.000s  crash b
        0.000s  join c
        0.000s  wait 1m
       60.000s  split a
       60.000s  publish a 1/0/0 typo
       60.000s  backup a
       60.000s  publish a 1/0/0 fixed
       60.000s  restore c from a
                | tiles in the backup: 1
       60.000s  restart b
       60.000s  wait 1m
      120.000s  expect c filling
      120.000s  heal
      120.000s  wait 1m
      180.000s  expect c 1/0/0 shows fixed
      180.000s  the end: every mirror returns, the network settles and all markers expire
                | tile   a      b      c
                | 1/0/0  fixed  fixed  fixed
    All rules held.
    """

  expect_play(script, output)
}

test "a restored mirror catches up afresh with a member that it had caught up with" with scenarios {
  script = """
    mirrors a b
    publish a 1/0/0 x
    wait 1m
    backup b
    crash b
    join c
    wait 1m
    crash a
    restore c from b
    restart b
    wait 1m
    expect c filling
    crash b
    restart a
    wait 1m
    expect c 1/0/0 shows x
    """

  output = """
        0.000s  publish a 1/0/0 x
        0.000s  wait 1m
       60.000s  backup b
       60.000s  crash b
       60.000s  join c
       60.000s  wait 1m
      120.000s  crash a
      120.000s  restore c from b
                | tiles in the backup: 1
      120.000s  restart b
      120.000s  wait 1m
      180.000s  expect c filling
      180.000s  crash b
      180.000s  restart a
      180.000s  wait 1m
      240.000s  expect c 1/0/0 shows x
      240.000s  the end: every mirror returns, the network settles and all markers expire
                | tile   a  b  c
                | 1/0/0  x  x  x
    All rules held.
    """

  expect_play(script, output)
}
