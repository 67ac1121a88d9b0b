// Mirrors that retire, and those that are gone.
import server/scenarios
import ../main { expect_error, expect_play, with_tool }

test "two mirrors that leave together wait for one that stays" with scenarios {
  script = """
    mirrors lima oslo tokyo quito
    publish lima 3/4/2 harbor
    wait 1m
    split tokyo quito
    publish tokyo 3/5/2 airport
    withdraw quito 3/4/2
    retire tokyo
    retire quito
    wait 5m
    show
    heal
    wait 1m
    expect tokyo gone
    """

  output = """
        0.000s  publish lima 3/4/2 harbor
        0.000s  wait 1m
       60.000s  split tokyo quito
       60.000s  publish tokyo 3/5/2 airport
       60.000s  withdraw quito 3/4/2
       60.000s  retire tokyo
       60.000s  retire quito
       60.000s  wait 5m
      360.000s  show
                | tile   lima      oslo      tokyo      quito
                | 3/4/2  harbor    harbor    (leaving)  (leaving)
                | 3/5/2  (absent)  (absent)  (leaving)  (leaving)
      360.000s  heal
      360.000s  wait 1m
      420.000s  expect tokyo gone
      420.000s  the end: every mirror returns, the network settles and all markers expire
                | tile   lima      oslo      tokyo   quito
                | 3/4/2  (absent)  (absent)  (gone)  (gone)
                | 3/5/2  airport   airport   (gone)  (gone)
    All rules held.
    """

  expect_play(script, output)
}

test "a leaving mirror is still leaving after a restart, and a wipe lists what it hadn't handed over"
    with scenarios {
  script = """
    mirrors a b c
    publish a 1/0/0 x
    wait 1m
    split c
    publish c 1/1/0 y
    retire c
    crash c
    restart c
    wait 1m
    expect c leaving
    wipe c
    expect c gone
    """

  output = """
        0.000s  publish a 1/0/0 x
        0.000s  wait 1m
       60.000s  split c
       60.000s  publish c 1/1/0 y
       60.000s  retire c
       60.000s  crash c
       60.000s  restart c
       60.000s  wait 1m
      120.000s  expect c leaving
      120.000s  wipe c
                | lost: publish 1/1/0 y
      120.000s  expect c gone
      120.000s  the end: every mirror returns, the network settles and all markers expire
                | tile   a         b         c
                | 1/0/0  x         x         (gone)
                | 1/1/0  (absent)  (absent)  (gone)
    All rules held.
    """

  expect_play(script, output)
}

test "a dead mirror is written off by retiring and wiping it" with scenarios {
  script = """
    mirrors lima oslo
    publish lima 3/4/2 harbor
    wait 1m
    publish oslo 3/5/2 airport
    crash oslo
    join tokyo
    retire oslo
    wait 5m
    show
    wipe oslo
    wait 1m
    show
    restart oslo
    """

  output = """
        0.000s  publish lima 3/4/2 harbor
        0.000s  wait 1m
       60.000s  publish oslo 3/5/2 airport
       60.000s  crash oslo
       60.000s  join tokyo
       60.000s  retire oslo
       60.000s  wait 5m
      360.000s  show
                | tile   lima      oslo    tokyo
                | 3/4/2  harbor    (down)  (filling)
                | 3/5/2  (absent)  (down)  (filling)
      360.000s  wipe oslo
                | lost: publish 3/5/2 airport
      360.000s  wait 1m
      420.000s  show
                | tile   lima      oslo    tokyo
                | 3/4/2  harbor    (gone)  harbor
                | 3/5/2  (absent)  (gone)  (absent)
      420.000s  restart oslo
    """

  expect_play(script, output, "line 13: the mirror is gone")
}

test "a retirement is refused if fewer than two mirrors would stay" with scenarios {
  script = """
    mirrors lima oslo tokyo
    split tokyo
    publish tokyo 3/5/2 airport
    retire tokyo
    wait 1m
    expect tokyo leaving
    retire oslo
    """

  output = """
        0.000s  split tokyo
        0.000s  publish tokyo 3/5/2 airport
        0.000s  retire tokyo
        0.000s  wait 1m
       60.000s  expect tokyo leaving
       60.000s  retire oslo
    """

  expect_play(script, output, "line 7: two mirrors must stay")
}

test "every step that acts on a gone mirror is refused, and its name stays taken" with scenarios {
  with_tool(() => {
    start = "mirrors a b c\nretire c\nsettle\nexpect c gone\n"
    for step in [
      "crash c",
      "restart c",
      "wipe c",
      "retire c",
      "backup c",
      "restore c from a",
      "split a c",
      "expect c serving",
      "publish c 0/0/0 world",
      "withdraw c 0/0/0",
      "expect c 0/0/0 absent",
    ] {
      expect_error("play -", "{start}{step}", 1, "line 5: the mirror is gone")
    }

    expect_error("play -", "{start}join c", 2, "line 5: a mirror has already had that name")
  })
}
