import ./helpers { harbor, image }

fn step_in(line: Str) -> Step { parse("mirrors a b c\n{line}").lines[0].step }

expect step_in("publish b 3/4/2 docks") == :publish(1, harbor, copy "docks".bytes)
expect step_in("withdraw c 3/4/2") == :withdraw(2, harbor)
expect step_in("crash a") == :crash(0)
expect step_in("restart a") == :restart(0)
expect step_in("join d") == :join("d")
expect step_in("wipe b") == :wipe(1)
expect step_in("retire c") == :retire(2)
expect step_in("backup b") == :back_up(1)
expect step_in("restore c from a") == :restore(2, 0)
expect step_in("expect b filling") == :check_status(1, :filling)
expect step_in("split c a") == :split([2, 0])
expect step_in("heal") == :heal
expect step_in("wait 1m30s") == :wait(90s)
expect step_in("settle") == :settle
expect step_in("show") == :show
expect step_in("expect a 3/4/2 shows absent") == :check(0, harbor, image("absent"))
expect step_in("expect a 3/4/2 withdrawn") == :check(0, harbor, :marker)
expect step_in("expect a 3/4/2 absent") == :check(0, harbor, none)

test "comments, blank lines and extra spaces are skipped" {
  expect parse("# Two mirrors\n\nmirrors a b\r\n  crash\t b  # for good\n")
    == Script { names: ["a", "b"], lines: [Line { number: 4, text: "crash b", step: :crash(1) }] }
}

type Ink = u8 where '!' <= it <= '~'

test "a name or an image is read whole, whatever follows its first letter" (rest: List<Ink>) {
  word = "w{rest.map(ink => u8(ink)).utf8_lossy()}"
  comment = each("", " #", " #{word} {word}")
  script = parse("mirrors a {word}{comment}\npublish {word} 3/4/2 {word}{comment}")
  expect script.names[1] == word
  expect script.lines.map(line => line.step) == [Step.publish(1, harbor, copy word.bytes)]
}

test "a script has to name its mirrors first" {
  source = each("", "heal", "mirrors", "mirrors a", "mirrors a b a")
  expect parse(source) fails BadLine { number: 1, problem: :no_mirrors }
}

table Mistake   | line: Str              | problem: Problem {
  second_header | "mirrors d e"          | :unknown_step
  no_image      | "publish a 3/4/2"      | :unknown_step
  empty_split   | "split"                | :unknown_step
  no_outcome    | "expect a 3/4/2"       | :unknown_step
  no_from       | "restore a to b"       | :unknown_step
  no_source     | "restore a from z"     | :unknown_mirror
  stranger      | "split a z"            | :unknown_mirror
  namesake      | "join b"               | :name_taken
  off_the_map   | "withdraw a 1/2/0"     | :bad_tile
  no_unit       | "wait soon"            | :bad_duration
  backward      | "wait -1s"             | :bad_duration
  too_long      | "wait 366d"            | :bad_duration
  escape        | "publish a 0/0/0 \x1b" | :unprintable
}

test "a mistake is reported with its line" {
  mistake = each(Mistake.all)
  var reported: BadLine? = none
  _ = step_in(mistake.line) catch bad {
    reported = bad
    :heal
  }

  expect reported == BadLine { number: 2, problem: mistake.problem }
}

test "a mirror can be named from its join on, and can't join twice" {
  expect parse("mirrors a b\njoin c\ncrash c").lines[1].step == :crash(2)
  expect parse("mirrors a b\ncrash c\njoin c") fails BadLine { number: 2, problem: :unknown_mirror }
  expect parse("mirrors a b\njoin c\njoin c") fails BadLine { number: 3, problem: :name_taken }
}

test "no text makes the parser panic" (line: Text) {
  _ = parse("mirrors a b\n{line}") catch _ { return }
}
