// Whether README.md and NOTES.md can be read, both as plain text and as Markdown.
const readme: [u8] = embed "../README.md"
const notes: [u8] = embed "../NOTES.md"

// Returns a page's paragraphs, lists and tables, without its headings and its blocks of code.
fn blocks(page: Str) -> List<Text> {
  var text = "", is_fenced = false
  for line in page.lines() {
    is_fence = line.starts_with("```")
    if is_fence { is_fenced = not is_fenced }
    if not (is_fence or is_fenced or line.starts_with("#") or line.is_blank()) { text.add(line) }
    text.add("\n")
  }

  text.split_text("\n\n")
    .map(block => Text(block.trim_chars("\n")))
    .filter(block => not block.lines().all(line => line.starts_with("    ")))
}

// Each row has a line to itself, and as many cells as the heading. The second row is the rule.
fn is_table(block: Str) -> Bool {
  rows = block.lines()
  [heading, rule, ..] = rows else return false
  rule.bytes.all(byte => byte is '|' | '-' | ':' | ' ') and rule.has('-') and rows.all(row => {
    row.starts_with("|") and row.ends_with("|") and row.count("|") == heading.count("|")
  })
}

fn is_item_number(word: Str) -> Bool { word.strip_suffix(".")?.parse_digits(10) is not none }

// Each item begins a line, and the rest of its lines are indented to match its text.
fn are_items_apart(block: Str) -> Bool {
  var indent = 0
  for line in block.lines() {
    words = line.words().list()
    for i in 1..words.size {
      // A number can also end a sentence, but it doesn't make a whole one.
      follows_sentence = words[i - 1].ends_with(".") or words[i - 1].ends_with(":")
      if words[i] == "-" or (follows_sentence and is_item_number(words[i])) { return false }
    }

    if words[0] == "-" or is_item_number(words[0]) {
      indent = line.size - line.trim_start().size + words[0].size + 1
    } else if not line.starts_with(" ".repeat(indent)) {
      return false
    }
  }

  true
}

// These pages only use a `|` in tables and in blocks of code.
fn is_readable(block: Str) -> Bool {
  if block.has('|') { is_table(block) } else { are_items_apart(block) }
}

// Fills the lines up to `width`, as an editor does to a paragraph.
fn rewrapped(block: Str, width: Int) -> Text {
  var lines = List<Text>()
  for word in block.words() {
    if edit lines.last() is some(line) and line.size + 1 + word.size <= width {
      line.add(" {word}")
    } else {
      lines.push(word)
    }
  }

  lines.join("\n")
}

expect blocks("# A\nb\nc\n\n```\n| d\n\n```\n\n    e | f\n\n## G\n- h\n") == ["b\nc", "- h"]

test is_readable {
  "| a | b |\n|-|-|\n| c | d |"           => true
  "| a | b |\n| c | d |"                  => false
  "| a | b |\n|-|-|\n| c |\n| d |"        => false
  "| a | b |\n|-|-|\n| c | d | | e | f |" => false
  "Two:\n- One\n  more.\n- Two."          => true
  "- One\nmore.\n- Two."                  => false
  "- One\n  more. - Two."                 => false
  "1. See rule 2. Then\n   go.\n2. Stop." => true
  "1. Go. 2. Stop."                       => false
}

test "every table and list in the README and the notes can be read" {
  page = each(readme, notes).utf8_lossy()
  expect blocks(page).filter(block => not is_readable(block)) == []
}

test "wrapping any of their tables or lists like a paragraph would be caught" {
  page = each(readme, notes).utf8_lossy()
  for block in blocks(page) {
    if not (block.starts_with("|") or block.contains("\n- ") or block.contains("\n2. ")) {
      continue
    }

    for width in 60..=120 {
      wrapped = rewrapped(block, width)
      expect wrapped == block or not is_readable(wrapped)
    }
  }
}

test "the README gives each group of modules a row of its own, beside its description" {
  (first_module, description) = each(
    ("stamps", "The rules"),
    ("cluster", "The simulator"),
    ("referee", "The checks"),
    ("main", "The command line"),
    ("safety", "The proof"),
  )

  page = readme.utf8_lossy()
  expect page.lines().any(row => {
    row.starts_with("| {first_module}") and row.contains("| {description}")
  })
}
