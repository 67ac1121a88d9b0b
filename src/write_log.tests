import ./digests { root }
import ./helpers { airport, at, harbor, image, new_mirror, version }

test "a write overwrites every version of its tile that's on the disk, and no other" {
  var mirror = new_mirror(0, depth: 0), rival = new_mirror(1, depth: 0)
  expect held_of(mirror.buckets, root, harbor).is_empty()

  ours = mirror.publish(harbor, "docks".bytes, at(0))
  _ = mirror.publish(airport, "runway".bytes, at(0))
  _ = rival.publish(harbor, "marina".bytes, at(0))
  theirs = rival.withdraw(harbor, at(0)) else panic("it has an image")
  _ = mirror.receive(rival.receive(mirror.descend(root))[0])
  expect held_of(mirror.buckets, root, harbor).sorted() == [ours, theirs]
}

test "a lost write counts as never made, but a restore is still told what it overwrote" {
  (published, withdrawn) = (Stamp { author: 0, serial: 1 }, Stamp { author: 0, serial: 2 })
  var log = WriteLog.new()
  log.record(root, published, version(harbor, image("docks")), [])
  log.record(root, withdrawn, version(harbor, :marker), [published])
  expect log.live_tile_count() == 0
  expect log.ledger(root).lineage().withdrawals.keys() == [withdrawn]

  expect log.write_off(Map.of_pairs([(root, Set.of([withdrawn]))])) == [version(harbor, :marker)]
  expect log.live_tile_count() == 1

  lineage = log.ledger(root).lineage()
  expect lineage.lost.keys() == [withdrawn] and lineage.withdrawals.is_empty()
  expect lineage.overwrote[withdrawn] == [published]
}
