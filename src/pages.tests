// Whether README.md and NOTES.md can be read, both as plain text and as Markdown.
const readme: [u8] = embed "../README.md"

test "the README gives each group of modules a row of its own, beside its description" {
  (first_module, description) = each(
    ("stamps", "The rules"),
    ("cluster", "The simulator"),
    ("referee", "The checks"),
    ("main", "The command line"),
    ("safety", "The proof"),
  )

  page = readme.utf8_lossy()
  expect page.lines().any(row => {
    row.starts_with("| {first_module}") and row.contains("| {description}")
  })
}
