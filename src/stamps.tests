test "each author's stamps count up from 1" {
  var seen = Seen.new()
  expect seen.issue(0) == Stamp { author: 0, serial: 1 }
  expect seen.issue(1) == Stamp { author: 1, serial: 1 }
  expect seen.issue(0) == Stamp { author: 0, serial: 2 }
  expect seen.has(Stamp { author: 0, serial: 1 })
  expect not seen.has(Stamp { author: 1, serial: 2 })
}

test "adding another vector keeps the later serial of each author" {
  var seen = Seen { latest: Map.of_pairs([(0, 5), (1, 1)]) }
  seen.add_all(Seen { latest: Map.of_pairs([(0, 2), (1, 3), (2, 1)]) })
  expect seen == Seen { latest: Map.of_pairs([(0, 5), (1, 3), (2, 1)]) }
}

test "the stamps beyond another vector are those after its serials" {
  seen = Seen { latest: Map.of_pairs([(0, 3), (1, 1), (2, 1)]) }
  beyond = seen.beyond(Seen { latest: Map.of_pairs([(0, 1), (1, 4), (3, 1)]) })
  expect beyond.map(stamp => (stamp.author, stamp.serial)) == [(0, 2), (0, 3), (2, 1)]
}
