// How scripts are read, played and printed, and how a bad one is refused.
import server/scenarios { CommandResult, run_command }
import ../main { expect_error, expect_play, with_tool }

const long_absence: [u8] = embed "../../examples/long-absence.txt"
const long_absence_output: [u8] = embed "../../test/long-absence.out"
const rivals: [u8] = embed "../../examples/rivals.txt"
const new_for_old: [u8] = embed "../../examples/new-for-old.txt"
const last_night: [u8] = embed "../../examples/last-night.txt"
const readme: [u8] = embed "../../README.md"

// Returns the README's text from the first `start` to the next `end`.
fn quoted(start: Str, end: Str) -> Text {
  (readme.utf8_lossy().cut_text(start).1 else panic("the README has it")).cut_text(end).0
}

test "the README's example prints what the README shows" with scenarios {
  with_tool(() => {
    expect run_command("play -", input: quoted("tmp/main play - <<'END'\n", "END\n"))
      == CommandResult { stdout: quoted("```text\n", "```") }
  })
}

test "a script prints its steps and tables" with scenarios {
  with_tool(() => {
    scenarios.write_file("script", long_absence)
    expect run_command("play script") == CommandResult { stdout: long_absence_output.utf8_lossy() }
  })
}

test "the example scripts' expectations hold whatever the seed" (seed: u32) with scenarios {
  with_tool(() => {
    for example in [long_absence, rivals, new_for_old, last_night] {
      outcome = run_command("play - --seed {seed}", input: example.utf8_lossy())
      expect outcome.exit_code == 0 and outcome.stdout.ends_with("All rules held.\n")
    }
  })
}

test "a trace shows each message and each purge" with scenarios {
  with_tool(() => {
    options = "--trace --depth 1 --marker-life 0s --skew 0s --loss 0 --repeat 0 --late 0 --delay 0s"
    script = """
      mirrors a b
      publish a 3/4/2 harbor
      settle
      crash b
      withdraw a 3/4/2
      wait 1s
      """

    expected = """
          0.000s  publish a 3/4/2 harbor
          0.000s  settle
          0.510s    a -> b  compare root
          0.520s    b -> a  compare #0 to #f
          0.530s    a -> b  ask #6
          0.540s    b -> a  offer #6: new [], 0 kept
          0.550s    a -> b  finish #6: new [image 3/4/2], 0 kept
          1.000s  crash b
          1.000s  withdraw a 3/4/2
          1.000s  wait 1s
          1.010s    b -> a  compare root
          1.020s    a -x b  compare #0 to #f
          1.500s    a purges markers in #6
          1.510s    a -x b  compare root
          2.000s  the end: every mirror returns, the network settles and all markers expire
      """

    expect run_command("play - {options}", input: script).stdout.starts_with(expected)
  })
}

test "a script with comments and blank lines can write the far corner of the deepest level"
    with scenarios {
  script = """
    mirrors a b  # two of them
    # The far corner of the deepest level.
    publish a 30/1073741823/1073741823 rock#1   # a comment

    withdraw a 30/1073741823/1073741823
    wait 1m
    expect b 30/1073741823/1073741823 absent
    publish b 30/1073741823/1073741823 rock#2
    publish b 0/0/0 world
    """

  output = """
        0.000s  publish a 30/1073741823/1073741823 rock#1
        0.000s  withdraw a 30/1073741823/1073741823
        0.000s  wait 1m
       60.000s  expect b 30/1073741823/1073741823 absent
       60.000s  publish b 30/1073741823/1073741823 rock#2
       60.000s  publish b 0/0/0 world
       60.000s  the end: every mirror returns, the network settles and all markers expire
                | tile                      a       b
                | 0/0/0                     world   world
                | 30/1073741823/1073741823  rock#2  rock#2
    All rules held.
    """

  expect_play(script, output, options: "--depth 15")
}

test "images that differ only after a # aren't taken for the same" with scenarios {
  with_tool(() => {
    script = "mirrors a b\npublish a 0/0/0 world#1\nexpect a 0/0/0 shows world#2"
    expect_error("play -", script, 1, "line 3: found world#1")
  })
}

test "an image named (absent) is published and repaired like any other" with scenarios {
  script = """
    mirrors a b
    publish a 1/0/0 (absent)
    wait 1m
    expect b 1/0/0 shows (absent)
    """

  output = """
        0.000s  publish a 1/0/0 (absent)
        0.000s  wait 1m
       60.000s  expect b 1/0/0 shows (absent)
       60.000s  the end: every mirror returns, the network settles and all markers expire
                | tile   a         b
                | 1/0/0  (absent)  (absent)
    All rules held.
    """

  expect_play(script, output)
}

test "an image named (absent) isn't taken for no image" with scenarios {
  script = """
    mirrors a b
    publish a 1/0/0 (absent)
    expect a 1/0/0 absent
    """

  output = """
        0.000s  publish a 1/0/0 (absent)
        0.000s  expect a 1/0/0 absent
    """

  expect_play(script, output, error: "line 3: found (absent)")
}

test "a script stops with exit code 1 at a refusal or an unmet expectation" with scenarios {
  with_tool(() => {
    start = "mirrors a b\npublish a 0/0/0 world\n"
    expect_error("play -", "{start}expect a 0/0/0 absent", 1, "line 3: found world")
    expect_error("play -", "{start}expect b 0/0/0 shows world", 1, "line 3: found (absent)")
    expect_error("play -", "{start}crash a\nexpect a 0/0/0 absent", 1, "line 4: the mirror is down")
    expect_error("play -", "{start}restart a", 1, "line 3: the mirror is already running")
    expect_error("play -", "{start}expect a filling", 1, "line 3: the mirror is serving")
    expect_error(
      "play -",
      "{start}join c\nexpect c 0/0/0 absent",
      1,
      "line 4: the mirror is filling",
    )
  })
}

test "a bad script or option is refused with exit code 2" with scenarios {
  with_tool(() => {
    scenarios.write_file("binary", [u8(0xff)])
    expect_error("play binary", "", 2, "the script isn't UTF-8")
    expect_error("play nothing", "", 2, "\"nothing\": no such file or folder")
    expect_error("play -", "mirrors a b\ncrash c", 2, "line 2: no mirror has that name")
    expect_error("play - --loss 101", "", 2, "--loss: must be from 0 to 100 (see --help)")
    expect_error("play - --delay 9000h", "", 2, "--delay: must be from 0s to a year (see --help)")
    not_a_time = "--delay has to be a length of time, such as 250ms, 30s or 1h30m (see --help)"
    expect_error("play - --delay=-1s", "", 2, not_a_time)
  })
}

test "a script with a tile that's off the map is refused before any step is taken" with scenarios {
  with_tool(() => {
    script = "mirrors a b\npublish a 1/1/1 x\npublish a 1/2/0 y\n"
    problem = "a tile is ZOOM/X/Y, with ZOOM from 0 to 30, and X and Y below 2^ZOOM"
    expect run_command("play - --loss 0 --late 0 --skew 0s", input: script)
      == CommandResult { exit_code: 2, stderr: "mirrors: line 3: {problem}\n" }
  })
}

test "a script that waits for over a year is refused" with scenarios {
  with_tool(() => {
    problem = "expected a time from 0s to a year, such as 500ms, 30s or 2h"
    expect run_command("play - --loss 0 --late 0 --skew 0s", input: "mirrors a b\nwait 400d\n")
      == CommandResult { exit_code: 2, stderr: "mirrors: line 2: {problem}\n" }
  })
}
