// Reads a script: a line that names the mirrors, and then a step on each line. README.md lists
// them.
import time
import ./buckets { Content, Image }
import ./cluster { Names }
import ./network { Span }
import ./nodes { Status }
import ./stamps { MirrorId }
import ./tiles { Tile }

pub type Step =
  | publish(MirrorId, Tile, Image)
  | withdraw(MirrorId, Tile)
  | crash(MirrorId)
  | restart(MirrorId)
  | join(Text)
  | wipe(MirrorId)
  | retire(MirrorId)
  | back_up(MirrorId)
  | restore(MirrorId, source: MirrorId)
  | split(List<MirrorId>)
  | heal
  | wait(Span)
  | settle
  | show
  | check(MirrorId, Tile, Content?)
  | check_status(MirrorId, Status)

pub data Line { number: Int, text: Text, step: Step }

// `names` are those of the mirrors that it begins with.
pub data Script { names: Names, lines: List<Line> }

pub table Problem | description: Str {
  no_mirrors      | "a script begins with `mirrors` and two or more different names"
  unknown_step    | "this isn't a step, or it has the wrong number of words"
  unknown_mirror  | "no mirror has that name"
  name_taken      | "a mirror has already had that name"
  bad_tile        | "a tile is ZOOM/X/Y, with ZOOM from 0 to 30, and X and Y below 2^ZOOM"
  bad_duration    | "expected a time from 0s to a year, such as 500ms, 30s or 2h"
  unprintable     | "the line has a control character"
}

pub data BadLine { number: Int, problem: Problem }

pub fn parse(source: Str) -> Script {
  var script: Script? = none, known = List<Text>()
  for index, raw_line in source.lines() {
    number = index + 1
    words = words_before_comment(raw_line)
    if words.is_empty() { continue }

    text = words.join(" ")
    if text.chars.any(char => char.is_unsafe_to_print()) {
      fail BadLine { number, problem: :unprintable }
    }

    if edit script is some(started) {
      step = parse_step(words, known) catch problem { fail BadLine { number, problem } }
      if step is :join(name) { known.push(name) }
      started.lines.push(Line { number, text, step })
    } else {
      names = parse_names(words) else fail BadLine { number, problem: :no_mirrors }
      known = copy names
      script = Script { names, lines: [] }
    }
  }

  script else fail BadLine { number: 1, problem: :no_mirrors }
}

// A comment begins at a word that begins with #.
fn words_before_comment(line: Str) -> List<Str> {
  var words = line.words().list()
  if words.find_where(word => word.starts_with("#")) is some(at) { words.truncate(at) }
  words
}

fn parse_names(words: [Str]) -> Names? {
  if words[0] != "mirrors" { return none }
  names: List<Text> = words[1..].map(word => copy word)
  if Set.of(names).size < names.size { return none }
  Names.of(names)
}

fn parse_step(words: [Str], names: [Text]) -> Step {
  match words {
    ["publish", name, tile, image] => :publish(id_of(name, names), tile_of(tile), copy image.bytes)
    ["withdraw", name, tile] => :withdraw(id_of(name, names), tile_of(tile))
    ["crash", name] => :crash(id_of(name, names))
    ["restart", name] => :restart(id_of(name, names))
    ["join", name] => if names.has(name) { fail Problem.name_taken } else { :join(name) }
    ["wipe", name] => :wipe(id_of(name, names))
    ["retire", name] => :retire(id_of(name, names))
    ["backup", name] => :back_up(id_of(name, names))
    ["restore", name, "from", source] => :restore(id_of(name, names), id_of(source, names))
    ["split", _, ..] => :split(words[1..].map(name => id_of(name, names)))
    ["heal"] => :heal
    ["wait", span] => :wait(span_of(span))
    ["settle"] => :settle
    ["show"] => :show
    ["expect", name, word] if Status.from_name(word) is some(status) =>
      :check_status(id_of(name, names), status)
    ["expect", name, tile, ..] => :check(id_of(name, names), tile_of(tile), content_of(words[3..]))
    else => fail Problem.unknown_step
  }
}

fn content_of(words: [Str]) -> Content? {
  match words {
    ["shows", image] => :image(copy image.bytes)
    ["withdrawn"] => :marker
    ["absent"] => none
    else => fail Problem.unknown_step
  }
}

fn id_of(name: Str, names: [Text]) -> MirrorId {
  names.find_where(known => known == name) else fail Problem.unknown_mirror
}

fn tile_of(text: Str) -> Tile { tiles.parse(text) else fail Problem.bad_tile }

fn span_of(text: Str) -> Span {
  duration = time.parse_duration(text) else fail Problem.bad_duration
  Span.of(duration) else fail Problem.bad_duration
}
