// These tests run the real main on a simulated machine.
import server/scenarios { CommandResult, run_command }

const long_absence: [u8] = embed "../examples/long-absence.txt"
const long_absence_output: [u8] = embed "../test/long-absence.out"
const rivals: [u8] = embed "../examples/rivals.txt"
const new_for_old: [u8] = embed "../examples/new-for-old.txt"
const last_night: [u8] = embed "../examples/last-night.txt"

fn with_tool(scene: fn()) { scenarios.run(main, autostart: false, scene) }

test "a script prints its steps and tables" with scenarios {
  with_tool(() => {
    scenarios.write_file("script", long_absence)
    expect run_command("play script") == CommandResult { stdout: long_absence_output.utf8_lossy() }
  })
}

test "the examples' expectations hold whatever the seed" (seed: u32) with scenarios {
  with_tool(() => {
    for example in [long_absence, rivals, new_for_old, last_night] {
      outcome = run_command("play - --seed {seed}", input: example.utf8_lossy())
      expect outcome.exit_code == 0 and outcome.stdout.ends_with("All rules held.\n")
    }
  })
}

fn expect_error(arguments: Str, input: Str, exit_code: Int, message: Str) {
  outcome = run_command(arguments, input: input)
  expect outcome.exit_code == exit_code
  expect outcome.stderr.lines().first() == "mirrors: {message}"
}

test "a script stops with 1 at a refusal or an unmet expectation" with scenarios {
  with_tool(() => {
    start = "mirrors a b\npublish a 0/0/0 world\n"
    expect_error("play -", "{start}expect a 0/0/0 absent", 1, "line 3: found world")
    expect_error("play -", "{start}expect b 0/0/0 shows world", 1, "line 3: found (absent)")
    expect_error("play -", "{start}crash a\nexpect a 0/0/0 absent", 1, "line 4: the mirror is down")
    expect_error("play -", "{start}restart a", 1, "line 3: the mirror is already running")
    expect_error("play -", "{start}expect a filling", 1, "line 3: the mirror is serving")
    expect_error(
      "play -",
      "{start}join c\nexpect c 0/0/0 absent",
      1,
      "line 4: the mirror is filling",
    )
  })
}

test "images that differ only after a # aren't taken for the same" with scenarios {
  with_tool(() => {
    script = "mirrors a b\npublish a 0/0/0 world#1\nexpect a 0/0/0 shows world#2"
    expect_error("play -", script, 1, "line 3: found world#1")
  })
}

test "bad input is refused with 2" with scenarios {
  with_tool(() => {
    scenarios.write_file("binary", [u8(0xff)])
    expect_error("play binary", "", 2, "the script isn't UTF-8")
    expect_error("play nothing", "", 2, "\"nothing\": no such file or folder")
    expect_error("play -", "mirrors a b\ncrash c", 2, "line 2: no mirror has that name")
    expect_error("play - --loss 101", "", 2, "--loss: must be from 0 to 100 (see --help)")
    expect_error("play - --delay 9000h", "", 2, "--delay: must be from 0s to a year (see --help)")
    not_a_time = "--delay has to be a length of time, such as 250ms, 30s or 1h30m (see --help)"
    expect_error("play - --delay=-1s", "", 2, not_a_time)
  })
}

test "a storm is repeated exactly by its seed" with scenarios {
  with_tool(() => {
    command = "storm --tiles 20 --writes 100 --length 1m --seed"
    first = run_command("{command} 7")
    expect first.exit_code == 0 and first.stdout.ends_with("\nAll rules held.\n")
    expect run_command("{command} 7") == first
    expect run_command("{command} 8").stdout != first.stdout
    expect_error(
      "storm --mirrors 1",
      "",
      2,
      "--mirrors must be at least 2, and not too large (see --help)",
    )
  })
}

test "a trace shows each message and each purge" with scenarios {
  with_tool(() => {
    options = "--trace --depth 1 --marker-life 0s --skew 0s --loss 0 --repeat 0 --late 0 --delay 0s"
    script = """
      mirrors a b
      publish a 3/4/2 harbor
      settle
      crash b
      withdraw a 3/4/2
      wait 1s
      """

    expected = """
          0.000s  publish a 3/4/2 harbor
          0.000s  settle
          0.510s    a -> b  compare root
          0.520s    b -> a  compare #0 to #f
          0.530s    a -> b  ask #6
          0.540s    b -> a  offer #6: new [], 0 kept
          0.550s    a -> b  finish #6: new [image 3/4/2], 0 kept
          1.000s  crash b
          1.000s  withdraw a 3/4/2
          1.000s  wait 1s
          1.010s    b -> a  compare root
          1.020s    a -x b  compare #0 to #f
          1.500s    a purges markers in #6
          1.510s    a -x b  compare root
          2.000s  the end: every mirror returns, the network settles and all markers expire
      """

    expect run_command("play - {options}", input: script).stdout.starts_with(expected)
  })
}

// Reads the number on one line of a storm's report.
fn reported(output: Str, label: Str) -> Int? {
  line = try output.lines().first_where(row => row.trim_start().starts_with(label))
  (try line.words().last()).replace(",", "").to_int()
}

test "a storm reports on mirrors that come and go just if it's asked for any" with scenarios {
  with_tool(() => {
    command = "storm --mirrors 3 --tiles 20 --writes 100 --length 1m --loss 100 --crashes 0"
    added = [
      "mirrors joined",
      "disks wiped",
      "mirrors retired",
      "writes lost with a disk",
      "longest filling, in seconds",
    ]
    expect not run_command("{command} --joins 0").stdout.contains(added[0])
    for option in ["--joins 2", "--wipes 2", "--retires 2"] {
      output = run_command("{command} {option}").stdout
      labels = output.lines().map(line => line.cut_text("  ").0)
      expect labels[3] == "crashes" and labels[4..9] == added and labels[9] == "messages sent"

      // The second retirement is refused. Nothing gets through, so a wipe loses all of a mirror's
      // writes.
      counts = added.map(label => reported(output, label) else panic("it has that row"))
      expect match option {
        "--joins 2" => counts is [2, 0, 0, 0, 1..=70]
        "--wipes 2" => counts is [0, 2, 0, 1..=100, 1..=70]
        else => counts is [0, 0, 1, 0, 0]
      }
    }
  })
}

const refused = "writes refused (not serving, or nothing to withdraw)"

test "a storm gives a true reason for the writes that filling mirrors refused" with scenarios {
  with_tool(() => {
    output = run_command("storm --crashes 0 --splits 0 --withdrawals 0 --joins 3 --wipes 3").stdout
    expect reported(output, refused) is some(1..=3000)
  })
}

type Cause = crashes | joins | wipes | retires | withdrawals

test "any storm counts each write once, and only refuses one for a reason that it gives" (
  seed: u32,
  causes: Set<Cause>,
) with scenarios {
  set_time_limit(120s)
  with_tool(() => {
    plan = "--mirrors 3 --tiles 5 --writes 30 --splits 1 --outage 5s --length 10s --depth 1"
    options = Cause.all.map(cause => "--{cause.name} {if causes.has(cause) { 3 } else { 0 }}")
    output = run_command("storm --late 0 --seed {seed} {plan} {options.join(" ")}").stdout
    counts =
      ["images published", "tiles withdrawn", refused].filter_map(row => reported(output, row))
    expect counts.size == 3 and counts.sum() == 30

    // With none of these, every mirror is always serving, and nothing is withdrawn.
    if causes.is_empty() { expect counts == [30, 0, 0] }
  })
}

test "a storm reports as lost just what its trace shows not arriving" (
  seed: u32,
  loss: Percent,
  repeat: Percent,
) with scenarios {
  set_time_limit(120s)
  with_tool(() => {
    plan = "--mirrors 3 --tiles 5 --writes 20 --crashes 2 --splits 2 --outage 5s --length 10s"
    faults = "--loss {loss} --repeat {repeat} --delay 2s --late-by 5s"
    output = run_command("storm --trace --marker-life 1s --seed {seed} {plan} {faults}").stdout
    expect reported(output, "lost") == output.count(" -x ")
  })
}

// Plays a script on a network that loses nothing. With an error, it has to stop with 1.
fn expect_play(script: Str, output: Str, error: Str? = none, options: Str = "") {
  with_tool(() => {
    outcome = run_command("play - --loss 0 --late 0 --skew 0s {options}", input: script)
    expect outcome.stdout == "{output}\n"
    expect outcome.exit_code == if error is none { 0 } else { 1 }
    expect outcome.stderr == if error is some(message) { "mirrors: {message}\n" } else { "" }
  })
}

test "a mirror joins, fills and serves" with scenarios {
  script = """
    mirrors lima oslo
    publish lima 3/4/2 harbor
    publish oslo 3/5/2 airport
    wait 1m
    show
    join tokyo
    show
    wait 1m
    expect tokyo serving
    withdraw tokyo 3/4/2
    """

  output = """
        0.000s  publish lima 3/4/2 harbor
        0.000s  publish oslo 3/5/2 airport
        0.000s  wait 1m
       60.000s  show
                | tile   lima     oslo
                | 3/4/2  harbor   harbor
                | 3/5/2  airport  airport
       60.000s  join tokyo
       60.000s  show
                | tile   lima     oslo     tokyo
                | 3/4/2  harbor   harbor   (filling)
                | 3/5/2  airport  airport  (filling)
       60.000s  wait 1m
      120.000s  expect tokyo serving
      120.000s  withdraw tokyo 3/4/2
      120.000s  the end: every mirror returns, the network settles and all markers expire
                | tile   lima      oslo      tokyo
                | 3/4/2  (absent)  (absent)  (absent)
                | 3/5/2  airport   airport   airport
    All rules held.
    """

  expect_play(script, output)
}

test "a restart doesn't end filling" with scenarios {
  script = """
    mirrors lima oslo
    publish lima 3/4/2 harbor
    wait 1m
    split lima
    join tokyo
    wait 1m
    crash tokyo
    expect tokyo down
    restart tokyo
    wait 1m
    expect tokyo filling
    publish tokyo 3/5/2 airport
    """

  output = """
        0.000s  publish lima 3/4/2 harbor
        0.000s  wait 1m
       60.000s  split lima
       60.000s  join tokyo
       60.000s  wait 1m
      120.000s  crash tokyo
      120.000s  expect tokyo down
      120.000s  restart tokyo
      120.000s  wait 1m
      180.000s  expect tokyo filling
      180.000s  publish tokyo 3/5/2 airport
    """

  expect_play(script, output, "line 12: the mirror is filling")
}

test "a wiped mirror doesn't serve the old copy that its only peer offers" with scenarios {
  script = """
    mirrors lima oslo tokyo
    publish lima 3/4/2 harbor
    wait 1m
    crash tokyo
    withdraw oslo 3/4/2
    wait 1m
    split oslo tokyo
    restart tokyo
    wipe oslo
    wait 5m
    show
    heal
    wait 1m
    show
    """

  output = """
        0.000s  publish lima 3/4/2 harbor
        0.000s  wait 1m
       60.000s  crash tokyo
       60.000s  withdraw oslo 3/4/2
       60.000s  wait 1m
      120.000s  split oslo tokyo
      120.000s  restart tokyo
      120.000s  wipe oslo
      120.000s  wait 5m
      420.000s  show
                | tile   lima      oslo       tokyo
                | 3/4/2  (absent)  (filling)  harbor
      420.000s  heal
      420.000s  wait 1m
      480.000s  show
                | tile   lima      oslo      tokyo
                | 3/4/2  (absent)  (absent)  (absent)
      480.000s  the end: every mirror returns, the network settles and all markers expire
                | tile   lima      oslo      tokyo
                | 3/4/2  (absent)  (absent)  (absent)
    All rules held.
    """

  expect_play(script, output)
}

test "a wipe lists the writes that it loses" with scenarios {
  script = """
    mirrors lima oslo
    publish lima 3/4/2 harbor
    publish lima 3/5/2 airport
    wait 1m
    split lima
    publish lima 3/6/2 bridge
    withdraw lima 3/4/2
    wait 1m
    crash lima
    wipe lima
    wait 1m
    show
    heal
    wait 1m
    publish lima 3/5/2 runway
    """

  output = """
        0.000s  publish lima 3/4/2 harbor
        0.000s  publish lima 3/5/2 airport
        0.000s  wait 1m
       60.000s  split lima
       60.000s  publish lima 3/6/2 bridge
       60.000s  withdraw lima 3/4/2
       60.000s  wait 1m
      120.000s  crash lima
      120.000s  wipe lima
                | lost: publish 3/6/2 bridge
                | lost: withdraw 3/4/2
      120.000s  wait 1m
      180.000s  show
                | tile   lima       oslo
                | 3/4/2  (filling)  harbor
                | 3/5/2  (filling)  airport
                | 3/6/2  (filling)  (absent)
      180.000s  heal
      180.000s  wait 1m
      240.000s  publish lima 3/5/2 runway
      240.000s  the end: every mirror returns, the network settles and all markers expire
                | tile   lima      oslo
                | 3/4/2  harbor    harbor
                | 3/5/2  runway    runway
                | 3/6/2  (absent)  (absent)
    All rules held.
    """

  expect_play(script, output)
}

test "a wiped mirror keeps its place in ties, and one that joins comes last" with scenarios {
  script = """
    mirrors lima oslo
    join tokyo
    wipe lima
    wait 1m
    publish oslo 1/0/0 from-oslo
    publish lima 1/0/0 from-lima
    publish tokyo 1/1/0 from-tokyo
    publish oslo 1/1/0 from-oslo
    publish lima 1/1/0 from-lima
    """

  output = """
        0.000s  join tokyo
        0.000s  wipe lima
        0.000s  wait 1m
       60.000s  publish oslo 1/0/0 from-oslo
       60.000s  publish lima 1/0/0 from-lima
       60.000s  publish tokyo 1/1/0 from-tokyo
       60.000s  publish oslo 1/1/0 from-oslo
       60.000s  publish lima 1/1/0 from-lima
       60.000s  the end: every mirror returns, the network settles and all markers expire
                | tile   lima        oslo        tokyo
                | 1/0/0  from-oslo   from-oslo   from-oslo
                | 1/1/0  from-tokyo  from-tokyo  from-tokyo
    All rules held.
    """

  expect_play(script, output)
}

test "two mirrors that leave together wait for one that stays" with scenarios {
  script = """
    mirrors lima oslo tokyo quito
    publish lima 3/4/2 harbor
    wait 1m
    split tokyo quito
    publish tokyo 3/5/2 airport
    withdraw quito 3/4/2
    retire tokyo
    retire quito
    wait 5m
    show
    heal
    wait 1m
    expect tokyo gone
    """

  output = """
        0.000s  publish lima 3/4/2 harbor
        0.000s  wait 1m
       60.000s  split tokyo quito
       60.000s  publish tokyo 3/5/2 airport
       60.000s  withdraw quito 3/4/2
       60.000s  retire tokyo
       60.000s  retire quito
       60.000s  wait 5m
      360.000s  show
                | tile   lima      oslo      tokyo      quito
                | 3/4/2  harbor    harbor    (leaving)  (leaving)
                | 3/5/2  (absent)  (absent)  (leaving)  (leaving)
      360.000s  heal
      360.000s  wait 1m
      420.000s  expect tokyo gone
      420.000s  the end: every mirror returns, the network settles and all markers expire
                | tile   lima      oslo      tokyo   quito
                | 3/4/2  (absent)  (absent)  (gone)  (gone)
                | 3/5/2  airport   airport   (gone)  (gone)
    All rules held.
    """

  expect_play(script, output)
}

test "a dead mirror is written off by retiring and wiping it" with scenarios {
  script = """
    mirrors lima oslo
    publish lima 3/4/2 harbor
    wait 1m
    publish oslo 3/5/2 airport
    crash oslo
    join tokyo
    retire oslo
    wait 5m
    show
    wipe oslo
    wait 1m
    show
    restart oslo
    """

  output = """
        0.000s  publish lima 3/4/2 harbor
        0.000s  wait 1m
       60.000s  publish oslo 3/5/2 airport
       60.000s  crash oslo
       60.000s  join tokyo
       60.000s  retire oslo
       60.000s  wait 5m
      360.000s  show
                | tile   lima      oslo    tokyo
                | 3/4/2  harbor    (down)  (filling)
                | 3/5/2  (absent)  (down)  (filling)
      360.000s  wipe oslo
                | lost: publish 3/5/2 airport
      360.000s  wait 1m
      420.000s  show
                | tile   lima      oslo    tokyo
                | 3/4/2  harbor    (gone)  harbor
                | 3/5/2  (absent)  (gone)  (absent)
      420.000s  restart oslo
    """

  expect_play(script, output, "line 13: the mirror is gone")
}

test "two mirrors must stay" with scenarios {
  script = """
    mirrors lima oslo tokyo
    split tokyo
    publish tokyo 3/5/2 airport
    retire tokyo
    wait 1m
    expect tokyo leaving
    retire oslo
    """

  output = """
        0.000s  split tokyo
        0.000s  publish tokyo 3/5/2 airport
        0.000s  retire tokyo
        0.000s  wait 1m
       60.000s  expect tokyo leaving
       60.000s  retire oslo
    """

  expect_play(script, output, "line 7: two mirrors must stay")
}

test "every step that acts on a gone mirror is refused, and its name stays taken" with scenarios {
  with_tool(() => {
    start = "mirrors a b c\nretire c\nsettle\nexpect c gone\n"
    for step in [
      "crash c",
      "restart c",
      "wipe c",
      "retire c",
      "backup c",
      "restore c from a",
      "split a c",
      "expect c serving",
      "publish c 0/0/0 world",
      "withdraw c 0/0/0",
      "expect c 0/0/0 absent",
    ] {
      expect_error("play -", "{start}{step}", 1, "line 5: the mirror is gone")
    }

    expect_error("play -", "{start}join c", 2, "line 5: a mirror has already had that name")
  })
}

test "a wiped mirror is restored from its own backup, and repairs the rest" with scenarios {
  script = """
    mirrors lima oslo
    publish lima 3/4/2 harbor
    publish oslo 3/5/2 airport
    wait 1m
    backup lima
    publish oslo 3/6/2 bridge
    wait 1m
    wipe lima
    restore lima from lima
    expect lima filling
    wait 1m
    expect lima serving
    publish lima 3/7/2 market
    """

  output = """
        0.000s  publish lima 3/4/2 harbor
        0.000s  publish oslo 3/5/2 airport
        0.000s  wait 1m
       60.000s  backup lima
       60.000s  publish oslo 3/6/2 bridge
       60.000s  wait 1m
      120.000s  wipe lima
      120.000s  restore lima from lima
                | tiles in the backup: 2
      120.000s  expect lima filling
      120.000s  wait 1m
      180.000s  expect lima serving
      180.000s  publish lima 3/7/2 market
      180.000s  the end: every mirror returns, the network settles and all markers expire
                | tile   lima     oslo
                | 3/4/2  harbor   harbor
                | 3/5/2  airport  airport
                | 3/6/2  bridge   bridge
                | 3/7/2  market   market
    All rules held.
    """

  expect_play(script, output)
}

test "a mirror that's down can be backed up, and a restore crosses a split" with scenarios {
  script = """
    mirrors lima oslo
    publish lima 3/4/2 harbor
    publish oslo 3/4/2 marina
    publish lima 3/5/2 airport
    wait 1m
    crash oslo
    backup oslo
    split lima
    join tokyo
    restore tokyo from oslo
    wait 5m
    show
    heal
    restart oslo
    wait 1m
    expect tokyo serving
    """

  output = """
        0.000s  publish lima 3/4/2 harbor
        0.000s  publish oslo 3/4/2 marina
        0.000s  publish lima 3/5/2 airport
        0.000s  wait 1m
       60.000s  crash oslo
       60.000s  backup oslo
       60.000s  split lima
       60.000s  join tokyo
       60.000s  restore tokyo from oslo
                | tiles in the backup: 2
       60.000s  wait 5m
      360.000s  show
                | tile   lima     oslo    tokyo
                | 3/4/2  marina   (down)  (filling)
                | 3/5/2  airport  (down)  (filling)
      360.000s  heal
      360.000s  restart oslo
      360.000s  wait 1m
      420.000s  expect tokyo serving
      420.000s  the end: every mirror returns, the network settles and all markers expire
                | tile   lima     oslo     tokyo
                | 3/4/2  marina   marina   marina
                | 3/5/2  airport  airport  airport
    All rules held.
    """

  expect_play(script, output)
}

test "a marker doesn't count as a tile in the backup" with scenarios {
  script = """
    mirrors lima oslo
    publish lima 3/4/2 harbor
    publish lima 3/5/2 airport
    withdraw lima 3/4/2
    expect lima 3/4/2 withdrawn
    backup lima
    split lima
    join tokyo
    restore tokyo from lima
    heal
    wait 1m
    expect tokyo 3/5/2 shows airport
    """

  output = """
        0.000s  publish lima 3/4/2 harbor
        0.000s  publish lima 3/5/2 airport
        0.000s  withdraw lima 3/4/2
        0.000s  expect lima 3/4/2 withdrawn
        0.000s  backup lima
        0.000s  split lima
        0.000s  join tokyo
        0.000s  restore tokyo from lima
                | tiles in the backup: 1
        0.000s  heal
        0.000s  wait 1m
       60.000s  expect tokyo 3/5/2 shows airport
       60.000s  the end: every mirror returns, the network settles and all markers expire
                | tile   lima      oslo      tokyo
                | 3/4/2  (absent)  (absent)  (absent)
                | 3/5/2  airport   airport   airport
    All rules held.
    """

  expect_play(script, output)
}

test "a mirror's latest backup outlasts its retirement, and can be used again" with scenarios {
  script = """
    mirrors lima oslo tokyo
    backup lima
    backup tokyo
    publish tokyo 3/4/2 harbor
    wait 1m
    backup tokyo
    retire tokyo
    wait 1m
    expect tokyo gone
    join quito
    restore quito from tokyo
    join accra
    restore accra from tokyo
    join hanoi
    restore hanoi from lima
    wait 1m
    """

  output = """
        0.000s  backup lima
        0.000s  backup tokyo
        0.000s  publish tokyo 3/4/2 harbor
        0.000s  wait 1m
       60.000s  backup tokyo
       60.000s  retire tokyo
       60.000s  wait 1m
      120.000s  expect tokyo gone
      120.000s  join quito
      120.000s  restore quito from tokyo
                | tiles in the backup: 1
      120.000s  join accra
      120.000s  restore accra from tokyo
                | tiles in the backup: 1
      120.000s  join hanoi
      120.000s  restore hanoi from lima
                | tiles in the backup: 0
      120.000s  wait 1m
      180.000s  the end: every mirror returns, the network settles and all markers expire
                | tile   lima    oslo    tokyo   quito   accra   hanoi
                | 3/4/2  harbor  harbor  (gone)  harbor  harbor  harbor
    All rules held.
    """

  expect_play(script, output)
}

test "a serving mirror can't be restored" with scenarios {
  script = """
    mirrors lima oslo
    publish lima 3/4/2 harbor
    wait 1m
    restore lima from oslo
    """

  output = """
        0.000s  publish lima 3/4/2 harbor
        0.000s  wait 1m
       60.000s  restore lima from oslo
    """

  expect_play(script, output, "line 4: the mirror is serving")
}

test "a restore needs a backup of its source" with scenarios {
  script = """
    mirrors lima oslo
    publish lima 3/4/2 harbor
    wait 1m
    backup lima
    join tokyo
    backup tokyo
    restore tokyo from oslo
    """

  output = """
        0.000s  publish lima 3/4/2 harbor
        0.000s  wait 1m
       60.000s  backup lima
       60.000s  join tokyo
       60.000s  backup tokyo
       60.000s  restore tokyo from oslo
    """

  expect_play(script, output, "line 7: there is no backup")
}

test "a leaving mirror can be backed up, and a gone one can't" with scenarios {
  script = """
    mirrors lima oslo tokyo
    retire tokyo
    backup tokyo
    wait 1m
    backup tokyo
    """

  output = """
        0.000s  retire tokyo
        0.000s  backup tokyo
        0.000s  wait 1m
       60.000s  backup tokyo
    """

  expect_play(script, output, "line 5: the mirror is gone")
}

test "a restore can't name a source before its join" with scenarios {
  with_tool(() => {
    script = "mirrors lima oslo\nbackup lima\nwipe oslo\nrestore oslo from tokyo\njoin tokyo\n"
    expect run_command("play - --loss 0 --late 0 --skew 0s", input: script)
      == CommandResult { exit_code: 2, stderr: "mirrors: line 4: no mirror has that name\n" }
  })
}

test "a filling mirror can't be restored while it's down, or once it's leaving" with scenarios {
  with_tool(() => {
    start = "mirrors a b\nbackup a\njoin c\n"
    for source in ["a", "b"] {
      step = "restore c from {source}"
      expect_error("play -", "{start}crash c\n{step}", 1, "line 5: the mirror is down")
      expect_error("play -", "{start}retire c\n{step}", 1, "line 5: the mirror is leaving")
    }
  })
}

test "a restore keeps a withdrawal whose marker a lost write replaced" with scenarios {
  script = """
    mirrors a b c
    publish a 1/0/0 secret
    wait 1m
    crash c
    withdraw a 1/0/0
    wait 10s
    expect b 1/0/0 withdrawn
    publish a 1/0/0 new
    backup a
    wipe a
    restore a from a
    wipe b
    restart c
    wait 1m
    """

  output = """
        0.000s  publish a 1/0/0 secret
        0.000s  wait 1m
       60.000s  crash c
       60.000s  withdraw a 1/0/0
       60.000s  wait 10s
       70.000s  expect b 1/0/0 withdrawn
       70.000s  publish a 1/0/0 new
       70.000s  backup a
       70.000s  wipe a
                | lost: publish 1/0/0 new
       70.000s  restore a from a
                | tiles in the backup: 1
       70.000s  wipe b
       70.000s  restart c
       70.000s  wait 1m
      130.000s  the end: every mirror returns, the network settles and all markers expire
                | tile   a         b         c
                | 1/0/0  (absent)  (absent)  (absent)
    All rules held.
    """

  expect_play(script, output)
}

test "that withdrawal removes the image that an older backup gave" with scenarios {
  script = """
    mirrors a b
    publish a 1/0/0 x
    wait 1m
    backup b
    withdraw a 1/0/0
    wait 10s
    split a
    publish a 1/0/0 y
    backup a
    wipe a
    restore a from b
    restore a from a
    wipe b
    heal
    wait 1m
    """

  output = """
        0.000s  publish a 1/0/0 x
        0.000s  wait 1m
       60.000s  backup b
       60.000s  withdraw a 1/0/0
       60.000s  wait 10s
       70.000s  split a
       70.000s  publish a 1/0/0 y
       70.000s  backup a
       70.000s  wipe a
                | lost: publish 1/0/0 y
       70.000s  restore a from b
                | tiles in the backup: 1
       70.000s  restore a from a
                | tiles in the backup: 1
       70.000s  wipe b
       70.000s  heal
       70.000s  wait 1m
      130.000s  the end: every mirror returns, the network settles and all markers expire
                | tile   a         b
                | 1/0/0  (absent)  (absent)
    All rules held.
    """

  expect_play(script, output)
}

test "a restore keeps a withdrawal, but not the images that were published over it" with scenarios {
  script = """
    mirrors a b c
    publish a 1/0/0 secret
    wait 1m
    crash c
    withdraw a 1/0/0
    wait 10s
    publish a 1/0/0 second
    wait 10s
    expect b 1/0/0 shows second
    publish a 1/0/0 third
    backup a
    wipe a
    restore a from a
    wipe b
    restart c
    wait 1m
    """

  output = """
        0.000s  publish a 1/0/0 secret
        0.000s  wait 1m
       60.000s  crash c
       60.000s  withdraw a 1/0/0
       60.000s  wait 10s
       70.000s  publish a 1/0/0 second
       70.000s  wait 10s
       80.000s  expect b 1/0/0 shows second
       80.000s  publish a 1/0/0 third
       80.000s  backup a
       80.000s  wipe a
                | lost: publish 1/0/0 third
       80.000s  restore a from a
                | tiles in the backup: 1
       80.000s  wipe b
                | lost: publish 1/0/0 second
       80.000s  restart c
       80.000s  wait 1m
      140.000s  the end: every mirror returns, the network settles and all markers expire
                | tile   a         b         c
                | 1/0/0  (absent)  (absent)  (absent)
    All rules held.
    """

  expect_play(script, output)
}

test "a restore leaves out a withdrawal that was listed as lost" with scenarios {
  script = """
    mirrors a b
    publish a 1/0/0 x
    wait 1m
    withdraw a 1/0/0
    publish a 1/0/0 y
    backup a
    wipe a
    restore a from a
    wait 1m
    expect a 1/0/0 shows x
    """

  output = """
        0.000s  publish a 1/0/0 x
        0.000s  wait 1m
       60.000s  withdraw a 1/0/0
       60.000s  publish a 1/0/0 y
       60.000s  backup a
       60.000s  wipe a
                | lost: withdraw 1/0/0
                | lost: publish 1/0/0 y
       60.000s  restore a from a
                | tiles in the backup: 1
       60.000s  wait 1m
      120.000s  expect a 1/0/0 shows x
      120.000s  the end: every mirror returns, the network settles and all markers expire
                | tile   a  b
                | 1/0/0  x  x
    All rules held.
    """

  expect_play(script, output)
}

test "a restored mirror doesn't serve an image that was withdrawn while it was filling"
    with scenarios {
  script = """
    mirrors a b
    crash b
    join c
    wait 1m
    split a
    publish a 1/0/0 secret
    backup a
    withdraw a 1/0/0
    wait 1h
    restore c from a
    restart b
    wait 1m
    expect c filling
    heal
    wait 1m
    expect c serving
    expect c 1/0/0 absent
    """

  output = """
        0.000s  crash b
        0.000s  join c
        0.000s  wait 1m
       60.000s  split a
       60.000s  publish a 1/0/0 secret
       60.000s  backup a
       60.000s  withdraw a 1/0/0
       60.000s  wait 1h
     3660.000s  restore c from a
                | tiles in the backup: 1
     3660.000s  restart b
     3660.000s  wait 1m
     3720.000s  expect c filling
     3720.000s  heal
     3720.000s  wait 1m
     3780.000s  expect c serving
     3780.000s  expect c 1/0/0 absent
     3780.000s  the end: every mirror returns, the network settles and all markers expire
                | tile   a         b         c
                | 1/0/0  (absent)  (absent)  (absent)
    All rules held.
    """

  expect_play(script, output)
}

test "a restored mirror doesn't serve an image that was replaced while it was filling"
    with scenarios {
  script = """
    mirrors a b
    crash b
    join c
    wait 1m
    split a
    publish a 1/0/0 typo
    backup a
    publish a 1/0/0 fixed
    restore c from a
    restart b
    wait 1m
    expect c filling
    heal
    wait 1m
    expect c 1/0/0 shows fixed
    """

  output = """
        0.000s  crash b
        0.000s  join c
        0.000s  wait 1m
       60.000s  split a
       60.000s  publish a 1/0/0 typo
       60.000s  backup a
       60.000s  publish a 1/0/0 fixed
       60.000s  restore c from a
                | tiles in the backup: 1
       60.000s  restart b
       60.000s  wait 1m
      120.000s  expect c filling
      120.000s  heal
      120.000s  wait 1m
      180.000s  expect c 1/0/0 shows fixed
      180.000s  the end: every mirror returns, the network settles and all markers expire
                | tile   a      b      c
                | 1/0/0  fixed  fixed  fixed
    All rules held.
    """

  expect_play(script, output)
}

test "a restored mirror catches up afresh with a member that it had caught up with" with scenarios {
  script = """
    mirrors a b
    publish a 1/0/0 x
    wait 1m
    backup b
    crash b
    join c
    wait 1m
    crash a
    restore c from b
    restart b
    wait 1m
    expect c filling
    crash b
    restart a
    wait 1m
    expect c 1/0/0 shows x
    """

  output = """
        0.000s  publish a 1/0/0 x
        0.000s  wait 1m
       60.000s  backup b
       60.000s  crash b
       60.000s  join c
       60.000s  wait 1m
      120.000s  crash a
      120.000s  restore c from b
                | tiles in the backup: 1
      120.000s  restart b
      120.000s  wait 1m
      180.000s  expect c filling
      180.000s  crash b
      180.000s  restart a
      180.000s  wait 1m
      240.000s  expect c 1/0/0 shows x
      240.000s  the end: every mirror returns, the network settles and all markers expire
                | tile   a  b  c
                | 1/0/0  x  x  x
    All rules held.
    """

  expect_play(script, output)
}

test "a mirror that returns after a marker is purged drops its old copy, and keeps its new tile"
    with scenarios {
  script = """
    mirrors a b c
    publish a 3/4/2 harbor
    wait 1m
    publish c 3/5/2 airport
    crash c
    withdraw b 3/4/2
    wait 9m
    show
    wait 2m
    restart c
    show
    wait 1m
    expect c 3/4/2 absent
    """

  output = """
        0.000s  publish a 3/4/2 harbor
        0.000s  wait 1m
       60.000s  publish c 3/5/2 airport
       60.000s  crash c
       60.000s  withdraw b 3/4/2
       60.000s  wait 9m
      600.000s  show
                | tile   a            b            c
                | 3/4/2  (withdrawn)  (withdrawn)  (down)
                | 3/5/2  (absent)     (absent)     (down)
      600.000s  wait 2m
      720.000s  restart c
      720.000s  show
                | tile   a         b         c
                | 3/4/2  (absent)  (absent)  harbor
                | 3/5/2  (absent)  (absent)  airport
      720.000s  wait 1m
      780.000s  expect c 3/4/2 absent
      780.000s  the end: every mirror returns, the network settles and all markers expire
                | tile   a         b         c
                | 3/4/2  (absent)  (absent)  (absent)
                | 3/5/2  airport   airport   airport
    All rules held.
    """

  expect_play(script, output, options: "--marker-life 10m")
}

test "a withdrawal doesn't cover an older image that its mirror hadn't heard of" with scenarios {
  script = """
    mirrors a b c
    split a
    publish a 1/0/0 old
    wait 1m
    publish b 1/0/0 new
    wait 1m
    withdraw b 1/0/0
    wait 10s
    show
    heal
    wait 10s
    show
    """

  output = """
        0.000s  split a
        0.000s  publish a 1/0/0 old
        0.000s  wait 1m
       60.000s  publish b 1/0/0 new
       60.000s  wait 1m
      120.000s  withdraw b 1/0/0
      120.000s  wait 10s
      130.000s  show
                | tile   a    b            c
                | 1/0/0  old  (withdrawn)  (withdrawn)
      130.000s  heal
      130.000s  wait 10s
      140.000s  show
                | tile   a    b    c
                | 1/0/0  old  old  old
      140.000s  the end: every mirror returns, the network settles and all markers expire
                | tile   a    b    c
                | 1/0/0  old  old  old
    All rules held.
    """

  expect_play(script, output)
}

test "a new split replaces the last, and a mirror can't withdraw a tile that it hasn't heard of"
    with scenarios {
  script = """
    mirrors a b c
    split a
    publish a 1/0/0 x
    publish c 1/1/0 y
    split c
    wait 1m
    show
    withdraw c 1/0/0
    """

  output = """
        0.000s  split a
        0.000s  publish a 1/0/0 x
        0.000s  publish c 1/1/0 y
        0.000s  split c
        0.000s  wait 1m
       60.000s  show
                | tile   a         b         c
                | 1/0/0  x         x         (absent)
                | 1/1/0  (absent)  (absent)  y
       60.000s  withdraw c 1/0/0
    """

  expect_play(script, output, "line 8: the mirror has no image of that tile")
}

test "a backup can't bring back a write once it's listed as lost" with scenarios {
  script = """
    mirrors a b
    publish a 1/0/0 x
    wait 1m
    backup a
    wipe a
    wipe b
    restore a from a
    wait 1m
    expect a serving
    """

  output = """
        0.000s  publish a 1/0/0 x
        0.000s  wait 1m
       60.000s  backup a
       60.000s  wipe a
       60.000s  wipe b
                | lost: publish 1/0/0 x
       60.000s  restore a from a
                | tiles in the backup: 1
       60.000s  wait 1m
      120.000s  expect a serving
      120.000s  the end: every mirror returns, the network settles and all markers expire
                | tile   a         b
                | 1/0/0  (absent)  (absent)
    All rules held.
    """

  expect_play(script, output)
}

test "a script with comments and blank lines can write the far corner of the deepest level"
    with scenarios {
  script = """
    mirrors a b  # two of them
    # The far corner of the deepest level.
    publish a 30/1073741823/1073741823 rock#1   # a comment

    withdraw a 30/1073741823/1073741823
    wait 1m
    expect b 30/1073741823/1073741823 absent
    publish b 30/1073741823/1073741823 rock#2
    publish b 0/0/0 world
    """

  output = """
        0.000s  publish a 30/1073741823/1073741823 rock#1
        0.000s  withdraw a 30/1073741823/1073741823
        0.000s  wait 1m
       60.000s  expect b 30/1073741823/1073741823 absent
       60.000s  publish b 30/1073741823/1073741823 rock#2
       60.000s  publish b 0/0/0 world
       60.000s  the end: every mirror returns, the network settles and all markers expire
                | tile                      a       b
                | 0/0/0                     world   world
                | 30/1073741823/1073741823  rock#2  rock#2
    All rules held.
    """

  expect_play(script, output, options: "--depth 15")
}

test "a leaving mirror is still leaving after a restart, and a wipe lists what it hadn't handed over"
    with scenarios {
  script = """
    mirrors a b c
    publish a 1/0/0 x
    wait 1m
    split c
    publish c 1/1/0 y
    retire c
    crash c
    restart c
    wait 1m
    expect c leaving
    wipe c
    expect c gone
    """

  output = """
        0.000s  publish a 1/0/0 x
        0.000s  wait 1m
       60.000s  split c
       60.000s  publish c 1/1/0 y
       60.000s  retire c
       60.000s  crash c
       60.000s  restart c
       60.000s  wait 1m
      120.000s  expect c leaving
      120.000s  wipe c
                | lost: publish 1/1/0 y
      120.000s  expect c gone
      120.000s  the end: every mirror returns, the network settles and all markers expire
                | tile   a         b         c
                | 1/0/0  x         x         (gone)
                | 1/1/0  (absent)  (absent)  (gone)
    All rules held.
    """

  expect_play(script, output)
}

test "a script with a tile that's off the map is refused before any step is taken" with scenarios {
  with_tool(() => {
    script = "mirrors a b\npublish a 1/1/1 x\npublish a 1/2/0 y\n"
    problem = "a tile is ZOOM/X/Y, with ZOOM from 0 to 30, and X and Y below 2^ZOOM"
    expect run_command("play - --loss 0 --late 0 --skew 0s", input: script)
      == CommandResult { exit_code: 2, stderr: "mirrors: line 3: {problem}\n" }
  })
}

test "a seed's storm has just these counts" with scenarios {
  report = """
    images published                                        1,563
    tiles withdrawn                                           348
    writes refused (not serving, or nothing to withdraw)    1,089
    crashes                                                     8
    mirrors joined                                              3
    disks wiped                                                 5
    mirrors retired                                             3
    writes lost with a disk                                     9
    longest filling, in seconds                                99
    messages sent                                          64,253
      lost, or stopped by a split or a crash               10,859
      repeated                                              5,095
      very late                                             1,184
    fingerprints sent                                     473,577
    images sent                                             9,864
    old copies dropped after their marker was gone            139
    seconds to agree once the storm was over                    3
    tiles on every mirror at the end                          346
    All rules held.
    """

  with_tool(() => {
    expect run_command("storm --seed 3 --joins 3 --wipes 5 --retires 3")
      == CommandResult { stdout: "{report}\n" }
  })
}
