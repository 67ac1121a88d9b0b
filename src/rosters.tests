test "a mirror that joins is named last, and has a disk of its own" {
  var roster = Roster.new(2)
  expect roster.join() == 2 and roster.join() == 3
  expect roster.members == [0, 1, 2, 3]
  expect Set.of(roster.members.map(id => roster.disk_of(id))).size == 4
}

test "what a mirror sent before its wipe is ignored, and nothing else is" {
  var roster = Roster.new(2)
  before = roster.edition
  roster.replace_disk(1)
  expect roster.heeds(0, before) and not roster.heeds(1, before) and roster.heeds(1, roster.edition)
  expect roster.disk_of(1) > 1
  expect roster.predates_disk(1, before) and not roster.predates_disk(1, roster.edition)
}

test "two mirrors must stay, and one that's gone is neither heard nor called" {
  var roster = Roster.new(3)
  expect roster.retire(1) and not roster.retire(0) and roster.is_staying(0)
  expect roster.heeds(1, roster.edition) and roster.partner(0, 0) == 1

  roster.remove(1)
  expect not roster.heeds(1, roster.edition)
  expect roster.partner(0, each(0..3)) == 2 and roster.partner(2, each(0..3)) == 0
}
