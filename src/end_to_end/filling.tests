// Mirrors that join, and when they begin to serve.
import server/scenarios
import ../main { expect_play }

test "a mirror joins, fills and serves" with scenarios {
  script = """
    mirrors lima oslo
    publish lima 3/4/2 harbor
    publish oslo 3/5/2 airport
    wait 1m
    show
    join tokyo
    show
    wait 1m
    expect tokyo serving
    withdraw tokyo 3/4/2
    """

  output = """
        0.000s  publish lima 3/4/2 harbor
        0.000s  publish oslo 3/5/2 airport
        0.000s  wait 1m
       60.000s  show
                | tile   lima     oslo
                | 3/4/2  harbor   harbor
                | 3/5/2  airport  airport
       60.000s  join tokyo
       60.000s  show
                | tile   lima     oslo     tokyo
                | 3/4/2  harbor   harbor   (filling)
                | 3/5/2  airport  airport  (filling)
       60.000s  wait 1m
      120.000s  expect tokyo serving
      120.000s  withdraw tokyo 3/4/2
      120.000s  the end: every mirror returns, the network settles and all markers expire
                | tile   lima      oslo      tokyo
                | 3/4/2  (absent)  (absent)  (absent)
                | 3/5/2  airport   airport   airport
    All rules held.
    """

  expect_play(script, output)
}

test "a restart doesn't end filling" with scenarios {
  script = """
    mirrors lima oslo
    publish lima 3/4/2 harbor
    wait 1m
    split lima
    join tokyo
    wait 1m
    crash tokyo
    expect tokyo down
    restart tokyo
    wait 1m
    expect tokyo filling
    publish tokyo 3/5/2 airport
    """

  output = """
        0.000s  publish lima 3/4/2 harbor
        0.000s  wait 1m
       60.000s  split lima
       60.000s  join tokyo
       60.000s  wait 1m
      120.000s  crash tokyo
      120.000s  expect tokyo down
      120.000s  restart tokyo
      120.000s  wait 1m
      180.000s  expect tokyo filling
      180.000s  publish tokyo 3/5/2 airport
    """

  expect_play(script, output, "line 12: the mirror is filling")
}
