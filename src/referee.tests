// These tests play the part of mirrors, mostly faulty ones.
import ./digests { root }
import ./helpers { at, harbor, image, mirror_with_harbor, new_mirror, version }

// Mirror 0 publishes a tile, replaces it and then withdraws it.
table Edit   | serial: Int | version: Version {
  first      | 1           | version(harbor, image("docks"))
  second     | 2           | version(harbor, image("marina"))
  withdrawal | 3           | version(harbor, :marker)
}

fn Edit.stamp(self) -> Stamp { Stamp { author: 0, serial: @serial } }

fn holding(edits: [Edit]) -> Map<Stamp, Version> {
  Map.of(edits, made => (made.stamp(), made.version))
}

fn referee_after(edits: [Edit]) -> Referee {
  var referee = Referee.new(2)
  for made in edits {
    referee.record(0, root, made.stamp(), made.version)
    referee.inspect(0, root, holding([made]))
  }

  referee
}

test "an old copy is allowed until its mirror hears otherwise" {
  var referee = referee_after(Edit.all)
  referee.inspect(1, root, holding([:first]))
  referee.inspect(1, root, holding([:second]))
  referee.inspect(0, root, holding([]))
  expect referee.dropped_without_marker == 0

  referee.inspect(1, root, holding([]))
  expect referee.dropped_without_marker == 1
  referee.audit(each(0, 1), root, holding([]))
}

test "nothing may come back after the marker is purged, even if that mirror never held it" {
  var referee = referee_after(Edit.all)
  referee.inspect(1, root, holding([:withdrawal]))
  for mirror in 0..2 { referee.inspect(mirror, root, holding([])) }

  returned = holding([each(Edit.all)])
  expect referee.inspect(each(0, 1), root, returned) fails Violation { offense: :came_back, .. }
}

test "an image may not stay beside the marker that withdrew it" {
  var referee = referee_after(Edit.all)
  referee.inspect(1, root, holding([:second]))
  both = holding([:second, :withdrawal])
  expect referee.inspect(1, root, both) fails Violation { offense: :came_back, .. }
}

test "a live image may not be dropped, altered or left unspread" {
  var referee = referee_after([:first])
  altered = Map.of_pairs([(Edit.first.stamp(), Edit.second.version)])
  expect referee.inspect(0, root, holding([])) fails Violation { offense: :lost, .. }
  expect referee.inspect(1, root, altered) fails Violation { offense: :forged, .. }
  expect referee.audit(1, root, holding([])) fails Violation { offense: :lost, .. }
}

test "a stamp may not be used twice" {
  expect referee_after([:first, :first]) fails Violation { offense: :stamp_reused, .. }
}

test "no marker or old copy may be left at the end" {
  var referee = referee_after(Edit.all)
  marker = holding([:withdrawal])
  expect referee.audit(0, root, marker) fails Violation { offense: :marker_kept, .. }
  expect referee.audit(1, root, holding([:first])) fails Violation { offense: :stale, .. }
}

// Mirror 2 joins after these edits, and begins to serve with those versions and no vector.
fn serve_after(edits: [Edit], held: [Edit]) {
  var referee = referee_after(edits)
  referee.begin_filling(2)
  referee.inspect(2, root, holding(held))
  referee.end_filling(new_mirror(2, depth: 0))
}

test "a filling mirror may not begin to serve without a live tile, or before it has heard" {
  serve_after([], [])
  expect serve_after([:first], []) fails Violation { offense: :lost, .. }
  expect serve_after(Edit.all, []) fails Violation { offense: :served_early, .. }
}

test "a mirror that has filled may never hold what an earlier write replaced, but a later may wait" {
  var mirror = new_mirror(0, depth: 0)
  _ = mirror.publish(harbor, "docks".bytes, at(0))
  var referee = referee_after([:first])
  referee.begin_filling(2)
  referee.record(0, root, Edit.second.stamp(), Edit.second.version)
  referee.inspect(2, root, holding([:first]))
  referee.end_filling(Mirror.start(2, 2, mirror.policy, mirror.buckets))

  referee.begin_filling(3)
  referee.inspect(3, root, holding([:first]))
  expect referee.end_filling(Mirror.start(3, 3, mirror.policy, mirror.buckets)) fails Violation {
    offense: :stale,
    ..,
  }

  // This one's vector is right, but it takes an old copy afterward.
  referee = referee_after(Edit.all)
  _ = mirror.publish(harbor, "marina".bytes, at(0))
  _ = mirror.withdraw(harbor, at(0))
  referee.begin_filling(2)
  referee.end_filling(Mirror.start(2, 2, mirror.policy, mirror.buckets))
  expect referee.inspect(2, root, holding([:first])) fails Violation { offense: :came_back, .. }
}

fn lost(edits: [Edit]) -> Map<Branch, Set<Stamp>> {
  Map.of_pairs([(root, Set.of(edits.map(made => made.stamp())))])
}

test "lost writes are listed in order and count as never made, so what they replaced is live" {
  var referee = referee_after(Edit.all)
  referee.inspect(1, root, holding([:first]))
  expect referee.write_off(0, lost([:withdrawal, :second]))
    == [Edit.second.version, Edit.withdrawal.version]

  referee.audit(0, root, holding([:first]))
  expect referee.inspect(1, root, holding([])) fails Violation { offense: :lost, .. }
  expect referee.inspect(0, root, holding([:second])) fails Violation { offense: :forged, .. }
}

test "a write that another mirror knows of may not be listed as lost" {
  var referee = referee_after(Edit.all)
  referee.inspect(1, root, holding([each(Edit.second, :withdrawal)]))
  expect referee.write_off(0, lost([:second])) fails Violation {
    mirror: 1,
    offense: :written_off,
    ..,
  }
}

test "a mirror may not go until its heir has heard of all its writes, even purged ones" {
  var mirror = mirror_with_harbor()
  earlier = copy mirror.buckets
  inspect_handover(mirror, earlier)
  expect inspect_handover(mirror, Map()) fails Violation { offense: :left_early, .. }

  _ = mirror.withdraw(harbor, at(0))
  _ = mirror.purge(at(30))
  expect inspect_handover(mirror, earlier) fails Violation { offense: :left_early, .. }
}

test "a mirror may not go while its heir has a gap in what it has heard" {
  var mirror = mirror_with_harbor(), heir = new_mirror(1, depth: 1)
  _ = mirror.publish(harbor, "marina".bytes, at(0))
  leaf = mirror.leaf_of(harbor)
  patch = mirror.patch_for(leaf, Seen.new()).without(Set.of([Edit.first.stamp()]))
  _ = heir.receive(:finish(leaf, patch))
  expect inspect_handover(mirror, heir.buckets) fails Violation { offense: :left_early, .. }
}

test "a restored mirror has to know of its backup's withdrawals, unless they were lost" {
  var mirror = new_mirror(1, depth: 0), seen = Seen.new()
  var referee = referee_after(Edit.all)
  for _ in Edit.all {
    referee.inspect_restore(mirror, root, seen)
    _ = seen.issue(0)
  }

  expect referee.inspect_restore(mirror, root, seen) fails Violation { offense: :forgot, .. }
  _ = referee.write_off(0, lost([:withdrawal]))
  referee.inspect_restore(mirror, root, seen)
}
