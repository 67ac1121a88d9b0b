// What a restore keeps and leaves out, of a backup that has writes which were listed as lost.
import server/scenarios
import ../main { expect_play }

test "a backup can't bring back a write once it's listed as lost" with scenarios {
  script = """
    mirrors a b
    publish a 1/0/0 x
    wait 1m
    backup a
    wipe a
    wipe b
    restore a from a
    wait 1m
    expect a serving
    """

  output = """
        0.000s  publish a 1/0/0 x
        0.000s  wait 1m
       60.000s  backup a
       60.000s  wipe a
       60.000s  wipe b
                | lost: publish 1/0/0 x
       60.000s  restore a from a
                | tiles in the backup: 1
       60.000s  wait 1m
      120.000s  expect a serving
      120.000s  the end: every mirror returns, the network settles and all markers expire
                | tile   a         b
                | 1/0/0  (absent)  (absent)
    All rules held.
    """

  expect_play(script, output)
}

test "a restore leaves out a withdrawal that was listed as lost" with scenarios {
  script = """
    mirrors a b
    publish a 1/0/0 x
    wait 1m
    withdraw a 1/0/0
    publish a 1/0/0 y
    backup a
    wipe a
    restore a from a
    wait 1m
    expect a 1/0/0 shows x
    """

  output = """
        0.000s  publish a 1/0/0 x
        0.000s  wait 1m
       60.000s  withdraw a 1/0/0
       60.000s  publish a 1/0/0 y
       60.000s  backup a
       60.000s  wipe a
                | lost: withdraw 1/0/0
                | lost: publish 1/0/0 y
       60.000s  restore a from a
                | tiles in the backup: 1
       60.000s  wait 1m
      120.000s  expect a 1/0/0 shows x
      120.000s  the end: every mirror returns, the network settles and all markers expire
                | tile   a  b
                | 1/0/0  x  x
    All rules held.
    """

  expect_play(script, output)
}

test "a restore keeps a withdrawal whose marker a lost write replaced" with scenarios {
  script = """
    mirrors a b c
    publish a 1/0/0 secret
    wait 1m
    crash c
    withdraw a 1/0/0
    wait 10s
    expect b 1/0/0 withdrawn
    publish a 1/0/0 new
    backup a
    wipe a
    restore a from a
    wipe b
    restart c
    wait 1m
    """

  output = """
        0.000s  publish a 1/0/0 secret
        0.000s  wait 1m
       60.000s  crash c
       60.000s  withdraw a 1/0/0
       60.000s  wait 10s
       70.000s  expect b 1/0/0 withdrawn
       70.000s  publish a 1/0/0 new
       70.000s  backup a
       70.000s  wipe a
                | lost: publish 1/0/0 new
       70.000s  restore a from a
                | tiles in the backup: 1
       70.000s  wipe b
       70.000s  restart c
       70.000s  wait 1m
      130.000s  the end: every mirror returns, the network settles and all markers expire
                | tile   a         b         c
                | 1/0/0  (absent)  (absent)  (absent)
    All rules held.
    """

  expect_play(script, output)
}

test "a restored withdrawal with no marker removes the image that an older backup gave"
    with scenarios {
  script = """
    mirrors a b
    publish a 1/0/0 x
    wait 1m
    backup b
    withdraw a 1/0/0
    wait 10s
    split a
    publish a 1/0/0 y
    backup a
    wipe a
    restore a from b
    restore a from a
    wipe b
    heal
    wait 1m
    """

  output = """
        0.000s  publish a 1/0/0 x
        0.000s  wait 1m
       60.000s  backup b
       60.000s  withdraw a 1/0/0
       60.000s  wait 10s
       70.000s  split a
       70.000s  publish a 1/0/0 y
       70.000s  backup a
       70.000s  wipe a
                | lost: publish 1/0/0 y
       70.000s  restore a from b
                | tiles in the backup: 1
       70.000s  restore a from a
                | tiles in the backup: 1
       70.000s  wipe b
       70.000s  heal
       70.000s  wait 1m
      130.000s  the end: every mirror returns, the network settles and all markers expire
                | tile   a         b
                | 1/0/0  (absent)  (absent)
    All rules held.
    """

  expect_play(script, output)
}

test "a restore keeps a withdrawal, but not the images that were published over it" with scenarios {
  script = """
    mirrors a b c
    publish a 1/0/0 secret
    wait 1m
    crash c
    withdraw a 1/0/0
    wait 10s
    publish a 1/0/0 second
    wait 10s
    expect b 1/0/0 shows second
    publish a 1/0/0 third
    backup a
    wipe a
    restore a from a
    wipe b
    restart c
    wait 1m
    """

  output = """
        0.000s  publish a 1/0/0 secret
        0.000s  wait 1m
       60.000s  crash c
       60.000s  withdraw a 1/0/0
       60.000s  wait 10s
       70.000s  publish a 1/0/0 second
       70.000s  wait 10s
       80.000s  expect b 1/0/0 shows second
       80.000s  publish a 1/0/0 third
       80.000s  backup a
       80.000s  wipe a
                | lost: publish 1/0/0 third
       80.000s  restore a from a
                | tiles in the backup: 1
       80.000s  wipe b
                | lost: publish 1/0/0 second
       80.000s  restart c
       80.000s  wait 1m
      140.000s  the end: every mirror returns, the network settles and all markers expire
                | tile   a         b         c
                | 1/0/0  (absent)  (absent)  (absent)
    All rules held.
    """

  expect_play(script, output)
}
