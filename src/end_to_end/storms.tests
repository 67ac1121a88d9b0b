// A storm's report.
import server/scenarios { CommandResult, run_command }
import ../main { expect_error, with_tool }
import ../network { Percent }

test "a storm with joins, wipes and retirements prints its seed's exact report" with scenarios {
  report = """
    images published                                        1,563
    tiles withdrawn                                           348
    writes refused (not serving, or nothing to withdraw)    1,089
    crashes                                                     8
    mirrors joined                                              3
    disks wiped                                                 5
    mirrors retired                                             3
    writes lost with a disk                                     9
    longest filling, in seconds                                99
    messages sent                                          64,253
      lost, or stopped by a split or a crash               10,859
      repeated                                              5,095
      very late                                             1,184
    fingerprints sent                                     473,577
    images sent                                             9,864
    old copies dropped after their marker was gone            139
    seconds to agree once the storm was over                    3
    tiles on every mirror at the end                          346
    All rules held.
    """

  with_tool(() => {
    expect run_command("storm --seed 3 --joins 3 --wipes 5 --retires 3")
      == CommandResult { stdout: "{report}\n" }
  })
}

test "a storm is repeated exactly by its seed" with scenarios {
  with_tool(() => {
    command = "storm --tiles 20 --writes 100 --length 1m --seed"
    first = run_command("{command} 7")
    expect first.exit_code == 0 and first.stdout.ends_with("\nAll rules held.\n")
    expect run_command("{command} 7") == first
    expect run_command("{command} 8").stdout != first.stdout
    expect_error(
      "storm --mirrors 1",
      "",
      2,
      "--mirrors must be at least 2, and not too large (see --help)",
    )
  })
}

// Reads the number on one line of a storm's report.
fn reported(output: Str, label: Str) -> Int? {
  line = try output.lines().first_where(row => row.trim_start().starts_with(label))
  (try line.words().last()).replace(",", "").to_int()
}

test "a storm reports on mirrors that come and go just if it's asked for any" with scenarios {
  with_tool(() => {
    command = "storm --mirrors 3 --tiles 20 --writes 100 --length 1m --loss 100 --crashes 0"
    added = [
      "mirrors joined",
      "disks wiped",
      "mirrors retired",
      "writes lost with a disk",
      "longest filling, in seconds",
    ]
    expect not run_command("{command} --joins 0").stdout.contains(added[0])
    for option in ["--joins 2", "--wipes 2", "--retires 2"] {
      output = run_command("{command} {option}").stdout
      labels = output.lines().map(line => line.cut_text("  ").0)
      expect labels[3] == "crashes" and labels[4..9] == added and labels[9] == "messages sent"

      // The second retirement is refused. Nothing gets through, so a wipe loses all of a mirror's
      // writes.
      counts = added.map(label => reported(output, label) else panic("it has that row"))
      expect match option {
        "--joins 2" => counts is [2, 0, 0, 0, 1..=70]
        "--wipes 2" => counts is [0, 2, 0, 1..=100, 1..=70]
        else => counts is [0, 0, 1, 0, 0]
      }
    }
  })
}

const refused = "writes refused (not serving, or nothing to withdraw)"

test "a storm gives a true reason for the writes that filling mirrors refused" with scenarios {
  with_tool(() => {
    output = run_command("storm --crashes 0 --splits 0 --withdrawals 0 --joins 3 --wipes 3").stdout
    expect reported(output, refused) is some(1..=3000)
  })
}

type Cause = crashes | joins | wipes | retires | withdrawals

test "any storm counts each write once, and only refuses one for a reason that it gives" (
  seed: u32,
  causes: Set<Cause>,
) with scenarios {
  set_time_limit(120s)
  with_tool(() => {
    plan = "--mirrors 3 --tiles 5 --writes 30 --splits 1 --outage 5s --length 10s --depth 1"
    options = Cause.all.map(cause => "--{cause.name} {if causes.has(cause) { 3 } else { 0 }}")
    output = run_command("storm --late 0 --seed {seed} {plan} {options.join(" ")}").stdout
    counts =
      ["images published", "tiles withdrawn", refused].filter_map(row => reported(output, row))
    expect counts.size == 3 and counts.sum() == 30

    // With none of these, every mirror is always serving, and nothing is withdrawn.
    if causes.is_empty() { expect counts == [30, 0, 0] }
  })
}

test "a storm reports as lost just what its trace shows not arriving" (
  seed: u32,
  loss: Percent,
  repeat: Percent,
) with scenarios {
  set_time_limit(120s)
  with_tool(() => {
    plan = "--mirrors 3 --tiles 5 --writes 20 --crashes 2 --splits 2 --outage 5s --length 10s"
    faults = "--loss {loss} --repeat {repeat} --delay 2s --late-by 5s"
    output = run_command("storm --trace --marker-life 1s --seed {seed} {plan} {faults}").stdout
    expect reported(output, "lost") == output.count(" -x ")
  })
}
