// Which mirrors can be backed up or restored, and what a backup has.
import server/scenarios { CommandResult, run_command }
import ../main { expect_error, expect_play, with_tool }

test "a wiped mirror is restored from its own backup, and repairs the rest" with scenarios {
  script = """
    mirrors lima oslo
    publish lima 3/4/2 harbor
    publish oslo 3/5/2 airport
    wait 1m
    backup lima
    publish oslo 3/6/2 bridge
    wait 1m
    wipe lima
    restore lima from lima
    expect lima filling
    wait 1m
    expect lima serving
    publish lima 3/7/2 market
    """

  output = """
        0.000s  publish lima 3/4/2 harbor
        0.000s  publish oslo 3/5/2 airport
        0.000s  wait 1m
       60.000s  backup lima
       60.000s  publish oslo 3/6/2 bridge
       60.000s  wait 1m
      120.000s  wipe lima
      120.000s  restore lima from lima
                | tiles in the backup: 2
      120.000s  expect lima filling
      120.000s  wait 1m
      180.000s  expect lima serving
      180.000s  publish lima 3/7/2 market
      180.000s  the end: every mirror returns, the network settles and all markers expire
                | tile   lima     oslo
                | 3/4/2  harbor   harbor
                | 3/5/2  airport  airport
                | 3/6/2  bridge   bridge
                | 3/7/2  market   market
    All rules held.
    """

  expect_play(script, output)
}

test "a mirror that's down can be backed up, and a restore crosses a split" with scenarios {
  script = """
    mirrors lima oslo
    publish lima 3/4/2 harbor
    publish oslo 3/4/2 marina
    publish lima 3/5/2 airport
    wait 1m
    crash oslo
    backup oslo
    split lima
    join tokyo
    restore tokyo from oslo
    wait 5m
    show
    heal
    restart oslo
    wait 1m
    expect tokyo serving
    """

  output = """
        0.000s  publish lima 3/4/2 harbor
        0.000s  publish oslo 3/4/2 marina
        0.000s  publish lima 3/5/2 airport
        0.000s  wait 1m
       60.000s  crash oslo
       60.000s  backup oslo
       60.000s  split lima
       60.000s  join tokyo
       60.000s  restore tokyo from oslo
                | tiles in the backup: 2
       60.000s  wait 5m
      360.000s  show
                | tile   lima     oslo    tokyo
                | 3/4/2  marina   (down)  (filling)
                | 3/5/2  airport  (down)  (filling)
      360.000s  heal
      360.000s  restart oslo
      360.000s  wait 1m
      420.000s  expect tokyo serving
      420.000s  the end: every mirror returns, the network settles and all markers expire
                | tile   lima     oslo     tokyo
                | 3/4/2  marina   marina   marina
                | 3/5/2  airport  airport  airport
    All rules held.
    """

  expect_play(script, output)
}

test "a marker doesn't count as a tile in the backup" with scenarios {
  script = """
    mirrors lima oslo
    publish lima 3/4/2 harbor
    publish lima 3/5/2 airport
    withdraw lima 3/4/2
    expect lima 3/4/2 withdrawn
    backup lima
    split lima
    join tokyo
    restore tokyo from lima
    heal
    wait 1m
    expect tokyo 3/5/2 shows airport
    """

  output = """
        0.000s  publish lima 3/4/2 harbor
        0.000s  publish lima 3/5/2 airport
        0.000s  withdraw lima 3/4/2
        0.000s  expect lima 3/4/2 withdrawn
        0.000s  backup lima
        0.000s  split lima
        0.000s  join tokyo
        0.000s  restore tokyo from lima
                | tiles in the backup: 1
        0.000s  heal
        0.000s  wait 1m
       60.000s  expect tokyo 3/5/2 shows airport
       60.000s  the end: every mirror returns, the network settles and all markers expire
                | tile   lima      oslo      tokyo
                | 3/4/2  (absent)  (absent)  (absent)
                | 3/5/2  airport   airport   airport
    All rules held.
    """

  expect_play(script, output)
}

test "a mirror's latest backup outlasts its retirement, and can be used again" with scenarios {
  script = """
    mirrors lima oslo tokyo
    backup lima
    backup tokyo
    publish tokyo 3/4/2 harbor
    wait 1m
    backup tokyo
    retire tokyo
    wait 1m
    expect tokyo gone
    join quito
    restore quito from tokyo
    join accra
    restore accra from tokyo
    join hanoi
    restore hanoi from lima
    wait 1m
    """

  output = """
        0.000s  backup lima
        0.000s  backup tokyo
        0.000s  publish tokyo 3/4/2 harbor
        0.000s  wait 1m
       60.000s  backup tokyo
       60.000s  retire tokyo
       60.000s  wait 1m
      120.000s  expect tokyo gone
      120.000s  join quito
      120.000s  restore quito from tokyo
                | tiles in the backup: 1
      120.000s  join accra
      120.000s  restore accra from tokyo
                | tiles in the backup: 1
      120.000s  join hanoi
      120.000s  restore hanoi from lima
                | tiles in the backup: 0
      120.000s  wait 1m
      180.000s  the end: every mirror returns, the network settles and all markers expire
                | tile   lima    oslo    tokyo   quito   accra   hanoi
                | 3/4/2  harbor  harbor  (gone)  harbor  harbor  harbor
    All rules held.
    """

  expect_play(script, output)
}

test "a backup taken while a mirror is down can be restored once it's gone" with scenarios {
  script = """
    mirrors a b c
    publish c 1/0/0 x
    wait 1m
    crash c
    backup c
    restart c
    retire c
    wait 1m
    expect c gone
    wipe a
    restore a from c
    expect a filling
    wait 1m
    expect a serving
    """

  output = """
        0.000s  publish c 1/0/0 x
        0.000s  wait 1m
       60.000s  crash c
       60.000s  backup c
       60.000s  restart c
       60.000s  retire c
       60.000s  wait 1m
      120.000s  expect c gone
      120.000s  wipe a
      120.000s  restore a from c
                | tiles in the backup: 1
      120.000s  expect a filling
      120.000s  wait 1m
      180.000s  expect a serving
      180.000s  the end: every mirror returns, the network settles and all markers expire
                | tile   a  b  c
                | 1/0/0  x  x  (gone)
    All rules held.
    """

  expect_play(script, output)
}

test "a leaving mirror can be backed up, and a gone one can't" with scenarios {
  script = """
    mirrors lima oslo tokyo
    retire tokyo
    backup tokyo
    wait 1m
    backup tokyo
    """

  output = """
        0.000s  retire tokyo
        0.000s  backup tokyo
        0.000s  wait 1m
       60.000s  backup tokyo
    """

  expect_play(script, output, "line 5: the mirror is gone")
}

test "a serving mirror can't be restored" with scenarios {
  script = """
    mirrors lima oslo
    publish lima 3/4/2 harbor
    wait 1m
    restore lima from oslo
    """

  output = """
        0.000s  publish lima 3/4/2 harbor
        0.000s  wait 1m
       60.000s  restore lima from oslo
    """

  expect_play(script, output, "line 4: the mirror is serving")
}

test "a filling mirror can't be restored while it's down, or once it's leaving" with scenarios {
  with_tool(() => {
    start = "mirrors a b\nbackup a\njoin c\n"
    for source in ["a", "b"] {
      step = "restore c from {source}"
      expect_error("play -", "{start}crash c\n{step}", 1, "line 5: the mirror is down")
      expect_error("play -", "{start}retire c\n{step}", 1, "line 5: the mirror is leaving")
    }
  })
}

test "a restore needs a backup of its source" with scenarios {
  script = """
    mirrors lima oslo
    publish lima 3/4/2 harbor
    wait 1m
    backup lima
    join tokyo
    backup tokyo
    restore tokyo from oslo
    """

  output = """
        0.000s  publish lima 3/4/2 harbor
        0.000s  wait 1m
       60.000s  backup lima
       60.000s  join tokyo
       60.000s  backup tokyo
       60.000s  restore tokyo from oslo
    """

  expect_play(script, output, "line 7: there is no backup")
}

test "a restore can't name a source before its join" with scenarios {
  with_tool(() => {
    script = "mirrors lima oslo\nbackup lima\nwipe oslo\nrestore oslo from tokyo\njoin tokyo\n"
    expect run_command("play - --loss 0 --late 0 --skew 0s", input: script)
      == CommandResult { exit_code: 2, stderr: "mirrors: line 4: no mirror has that name\n" }
  })
}
