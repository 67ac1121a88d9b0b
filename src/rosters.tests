test "a mirror that joins is named last, and has a disk of its own" {
  var roster = Roster.new(2)
  expect roster.join() == 2 and roster.join() == 3
  expect roster.members == [0, 1, 2, 3]
  expect Set.of(roster.members.map(id => roster.disk_of(id))).size == 4
}
