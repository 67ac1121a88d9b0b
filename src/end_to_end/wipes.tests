// What a wipe loses, and how the mirror starts again.
import server/scenarios
import ../main { expect_play }

test "a wipe lists the writes that it loses" with scenarios {
  script = """
    mirrors lima oslo
    publish lima 3/4/2 harbor
    publish lima 3/5/2 airport
    wait 1m
    split lima
    publish lima 3/6/2 bridge
    withdraw lima 3/4/2
    wait 1m
    crash lima
    wipe lima
    wait 1m
    show
    heal
    wait 1m
    publish lima 3/5/2 runway
    """

  output = """
        0.000s  publish lima 3/4/2 harbor
        0.000s  publish lima 3/5/2 airport
        0.000s  wait 1m
       60.000s  split lima
       60.000s  publish lima 3/6/2 bridge
       60.000s  withdraw lima 3/4/2
       60.000s  wait 1m
      120.000s  crash lima
      120.000s  wipe lima
                | lost: publish 3/6/2 bridge
                | lost: withdraw 3/4/2
      120.000s  wait 1m
      180.000s  show
                | tile   lima       oslo
                | 3/4/2  (filling)  harbor
                | 3/5/2  (filling)  airport
                | 3/6/2  (filling)  (absent)
      180.000s  heal
      180.000s  wait 1m
      240.000s  publish lima 3/5/2 runway
      240.000s  the end: every mirror returns, the network settles and all markers expire
                | tile   lima      oslo
                | 3/4/2  harbor    harbor
                | 3/5/2  runway    runway
                | 3/6/2  (absent)  (absent)
    All rules held.
    """

  expect_play(script, output)
}

test "a wiped mirror doesn't serve the old copy that its only peer offers" with scenarios {
  script = """
    mirrors lima oslo tokyo
    publish lima 3/4/2 harbor
    wait 1m
    crash tokyo
    withdraw oslo 3/4/2
    wait 1m
    split oslo tokyo
    restart tokyo
    wipe oslo
    wait 5m
    show
    heal
    wait 1m
    show
    """

  output = """
        0.000s  publish lima 3/4/2 harbor
        0.000s  wait 1m
       60.000s  crash tokyo
       60.000s  withdraw oslo 3/4/2
       60.000s  wait 1m
      120.000s  split oslo tokyo
      120.000s  restart tokyo
      120.000s  wipe oslo
      120.000s  wait 5m
      420.000s  show
                | tile   lima      oslo       tokyo
                | 3/4/2  (absent)  (filling)  harbor
      420.000s  heal
      420.000s  wait 1m
      480.000s  show
                | tile   lima      oslo      tokyo
                | 3/4/2  (absent)  (absent)  (absent)
      480.000s  the end: every mirror returns, the network settles and all markers expire
                | tile   lima      oslo      tokyo
                | 3/4/2  (absent)  (absent)  (absent)
    All rules held.
    """

  expect_play(script, output)
}

test "a wiped mirror keeps its place in ties, and one that joins comes last" with scenarios {
  script = """
    mirrors lima oslo
    join tokyo
    wipe lima
    wait 1m
    publish oslo 1/0/0 from-oslo
    publish lima 1/0/0 from-lima
    publish tokyo 1/1/0 from-tokyo
    publish oslo 1/1/0 from-oslo
    publish lima 1/1/0 from-lima
    """

  output = """
        0.000s  join tokyo
        0.000s  wipe lima
        0.000s  wait 1m
       60.000s  publish oslo 1/0/0 from-oslo
       60.000s  publish lima 1/0/0 from-lima
       60.000s  publish tokyo 1/1/0 from-tokyo
       60.000s  publish oslo 1/1/0 from-oslo
       60.000s  publish lima 1/1/0 from-lima
       60.000s  the end: every mirror returns, the network settles and all markers expire
                | tile   lima        oslo        tokyo
                | 1/0/0  from-oslo   from-oslo   from-oslo
                | 1/1/0  from-tokyo  from-tokyo  from-tokyo
    All rules held.
    """

  expect_play(script, output)
}
