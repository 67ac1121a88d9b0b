test "each author's stamps count up from 1" {
  var seen = Seen.new()
  expect seen.issue(0) == Stamp { author: 0, serial: 1 }
  expect seen.issue(1) == Stamp { author: 1, serial: 1 }
  expect seen.issue(0) == Stamp { author: 0, serial: 2 }
  expect seen.has(Stamp { author: 0, serial: 1 })
  expect not seen.has(Stamp { author: 1, serial: 2 })
}

test "adding another vector keeps the later serial of each author" {
  var seen = Seen { latest: Map.of_pairs([(0, 5), (1, 1)]) }
  seen.add_all(Seen { latest: Map.of_pairs([(0, 2), (1, 3), (2, 1)]) })
  expect seen == Seen { latest: Map.of_pairs([(0, 5), (1, 3), (2, 1)]) }
}

test "the stamps beyond another vector are those after its serials" {
  seen = Seen { latest: Map.of_pairs([(0, 3), (1, 1), (2, 1)]) }
  beyond = seen.beyond(Seen { latest: Map.of_pairs([(0, 1), (1, 4), (3, 1)]) })
  expect beyond.map(stamp => (stamp.author, stamp.serial)) == [(0, 2), (0, 3), (2, 1)]
}

// Two authors' first three stamps.
const few = List.filled_by(6, at => Stamp { author: at / 3, serial: at % 3 + 1 })

fn chosen(bits: Int) -> Set<Stamp> {
  Set.of(few.filter(stamp => (bits >> (stamp.author * 3 + stamp.serial - 1)) % 2 == 1))
}

fn vector_of(stamps: Set<Stamp>) -> Seen {
  Seen { latest: Map.of_pairs([(0, 3), (1, 3)]) }.without(Set.of(few).difference(stamps))
}

test "vectors with gaps act as sets, and each set is stored in one way" {
  for bits in 0..64 * 64 {
    (first, second) = (chosen(bits / 64), chosen(bits % 64))
    var seen = vector_of(first)
    other = vector_of(second)
    expect few.all(stamp => seen.has(stamp) == first.has(stamp))
    expect seen.has_all(other) == first.has_all(second)
    expect seen.beyond(other).sorted() == first.difference(second).keys().sorted()
    expect seen.without(second) == vector_of(first.difference(second))

    seen.add_all(other)
    expect seen == vector_of(first.union(second))
  }
}
