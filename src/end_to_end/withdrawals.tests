// What a withdrawal covers, across crashes and splits.
import server/scenarios
import ../main { expect_play }

test "a mirror that returns after a marker is purged drops its old copy, and keeps its new tile"
    with scenarios {
  script = """
    mirrors a b c
    publish a 3/4/2 harbor
    wait 1m
    publish c 3/5/2 airport
    crash c
    withdraw b 3/4/2
    wait 9m
    show
    wait 2m
    restart c
    show
    wait 1m
    expect c 3/4/2 absent
    """

  output = """
        0.000s  publish a 3/4/2 harbor
        0.000s  wait 1m
       60.000s  publish c 3/5/2 airport
       60.000s  crash c
       60.000s  withdraw b 3/4/2
       60.000s  wait 9m
      600.000s  show
                | tile   a            b            c
                | 3/4/2  (withdrawn)  (withdrawn)  (down)
                | 3/5/2  (absent)     (absent)     (down)
      600.000s  wait 2m
      720.000s  restart c
      720.000s  show
                | tile   a         b         c
                | 3/4/2  (absent)  (absent)  harbor
                | 3/5/2  (absent)  (absent)  airport
      720.000s  wait 1m
      780.000s  expect c 3/4/2 absent
      780.000s  the end: every mirror returns, the network settles and all markers expire
                | tile   a         b         c
                | 3/4/2  (absent)  (absent)  (absent)
                | 3/5/2  airport   airport   airport
    All rules held.
    """

  expect_play(script, output, options: "--marker-life 10m")
}

test "a withdrawal doesn't cover an older image that its mirror hadn't heard of" with scenarios {
  script = """
    mirrors a b c
    split a
    publish a 1/0/0 old
    wait 1m
    publish b 1/0/0 new
    wait 1m
    withdraw b 1/0/0
    wait 10s
    show
    heal
    wait 10s
    show
    """

  output = """
        0.000s  split a
        0.000s  publish a 1/0/0 old
        0.000s  wait 1m
       60.000s  publish b 1/0/0 new
       60.000s  wait 1m
      120.000s  withdraw b 1/0/0
      120.000s  wait 10s
      130.000s  show
                | tile   a    b            c
                | 1/0/0  old  (withdrawn)  (withdrawn)
      130.000s  heal
      130.000s  wait 10s
      140.000s  show
                | tile   a    b    c
                | 1/0/0  old  old  old
      140.000s  the end: every mirror returns, the network settles and all markers expire
                | tile   a    b    c
                | 1/0/0  old  old  old
    All rules held.
    """

  expect_play(script, output)
}

test "a new split replaces the last, and a mirror can't withdraw a tile that it hasn't heard of"
    with scenarios {
  script = """
    mirrors a b c
    split a
    publish a 1/0/0 x
    publish c 1/1/0 y
    split c
    wait 1m
    show
    withdraw c 1/0/0
    """

  output = """
        0.000s  split a
        0.000s  publish a 1/0/0 x
        0.000s  publish c 1/1/0 y
        0.000s  split c
        0.000s  wait 1m
       60.000s  show
                | tile   a         b         c
                | 1/0/0  x         x         (absent)
                | 1/1/0  (absent)  (absent)  y
       60.000s  withdraw c 1/0/0
    """

  expect_play(script, output, "line 8: the mirror has no image of that tile")
}
