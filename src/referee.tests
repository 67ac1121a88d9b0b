// These tests play the part of mirrors, mostly faulty ones.
import ./digests { root }
import ./helpers { at, harbor, image, mirror_with_harbor, new_mirror, version }

// Mirror 0 publishes a tile, replaces it and then withdraws it.
table Edit   | serial: Int | version: Version {
  first      | 1           | version(harbor, image("docks"))
  second     | 2           | version(harbor, image("marina"))
  withdrawal | 3           | version(harbor, :marker)
}

fn Edit.stamp(self) -> Stamp { Stamp { author: 0, serial: @serial } }

fn holding(edits: [Edit]) -> Map<Stamp, Version> {
  Map.of(edits, made => (made.stamp(), made.version))
}

// A referee and the log that it reads, for a map with one leaf.
data Game { log: WriteLog, referee: Referee }

fn game_after(edits: [Edit]) -> Game {
  var game = Game { log: WriteLog.new(), referee: Referee.new(2) }
  for made in edits {
    game.record(made)
    game.inspect(0, holding([made]))
  }

  game
}

// Each edit overwrites the one before it.
fn Game.record(edit self, made: Edit) {
  inspect_stamp(@log, root, made.stamp(), made.version)
  overwrote = Edit.all[..Int(made)].last_items(1).map(earlier => earlier.stamp())
  @log.record(root, made.stamp(), made.version, overwrote)
}

fn Game.inspect(edit self, mirror: MirrorId, versions: Map<Stamp, Version>) {
  @referee.inspect(@log, mirror, root, versions)
}

fn Game.audit(edit self, mirror: MirrorId, versions: Map<Stamp, Version>) {
  @referee.audit(@log, mirror, root, versions)
}

fn Game.begin_filling(edit self, mirror: MirrorId) { @referee.begin_filling(@log, mirror) }

fn Game.end_filling(edit self, mirror: Mirror) { @referee.end_filling(@log, mirror) }

test "an old copy is allowed until its mirror hears otherwise" {
  var game = game_after(Edit.all)
  game.inspect(1, holding([:first]))
  game.inspect(1, holding([:second]))
  game.inspect(0, holding([]))
  expect game.referee.dropped_without_marker == 0

  game.inspect(1, holding([]))
  expect game.referee.dropped_without_marker == 1
  game.audit(each(0, 1), holding([]))
}

test "nothing may come back after the marker is purged, even if that mirror never held it" {
  var game = game_after(Edit.all)
  game.inspect(1, holding([:withdrawal]))
  for mirror in 0..2 { game.inspect(mirror, holding([])) }

  returned = holding([each(Edit.all)])
  expect game.inspect(each(0, 1), returned) fails Violation { offense: :came_back, .. }
}

test "an image may not stay beside the marker that withdrew it" {
  var game = game_after(Edit.all)
  game.inspect(1, holding([:second]))
  both = holding([:second, :withdrawal])
  expect game.inspect(1, both) fails Violation { offense: :came_back, .. }
}

test "a live image may not be dropped, altered or left unspread" {
  var game = game_after([:first])
  altered = Map.of_pairs([(Edit.first.stamp(), Edit.second.version)])
  expect game.inspect(0, holding([])) fails Violation { offense: :lost, .. }
  expect game.inspect(1, altered) fails Violation { offense: :forged, .. }
  expect game.audit(1, holding([])) fails Violation { offense: :lost, .. }
}

test "a stamp may not be used twice" {
  expect game_after([:first, :first]) fails Violation { offense: :stamp_reused, .. }
}

test "no marker or old copy may be left at the end" {
  var game = game_after(Edit.all)
  marker = holding([:withdrawal])
  expect game.audit(0, marker) fails Violation { offense: :marker_kept, .. }
  expect game.audit(1, holding([:first])) fails Violation { offense: :stale, .. }
}

// Mirror 2 joins after these edits, and begins to serve with those versions and no vector.
fn serve_after(edits: [Edit], held: [Edit]) {
  var game = game_after(edits)
  game.begin_filling(2)
  game.inspect(2, holding(held))
  game.end_filling(new_mirror(2, depth: 0))
}

test "a filling mirror may not begin to serve without a live tile, or before it has heard" {
  serve_after([], [])
  expect serve_after([:first], []) fails Violation { offense: :lost, .. }
  expect serve_after(Edit.all, []) fails Violation { offense: :served_early, .. }
}

test "a mirror that has filled may hold an old copy only if it was replaced after filling began" {
  var mirror = new_mirror(0, depth: 0)
  _ = mirror.publish(harbor, "docks".bytes, at(0))
  var game = game_after([:first])
  game.begin_filling(2)
  game.record(:second)
  game.inspect(2, holding([:first]))
  game.end_filling(Mirror.start(2, 2, mirror.policy, mirror.buckets))

  game.begin_filling(3)
  game.inspect(3, holding([:first]))
  expect game.end_filling(Mirror.start(3, 3, mirror.policy, mirror.buckets)) fails Violation {
    offense: :stale,
    ..,
  }

  // This one's vector is right, but it takes an old copy afterward.
  game = game_after(Edit.all)
  _ = mirror.publish(harbor, "marina".bytes, at(0))
  _ = mirror.withdraw(harbor, at(0))
  game.begin_filling(2)
  game.end_filling(Mirror.start(2, 2, mirror.policy, mirror.buckets))
  expect game.inspect(2, holding([:first])) fails Violation { offense: :came_back, .. }
}

// Mirror 0 is wiped, and these edits are listed as lost.
fn Game.lose(edit self, edits: [Edit]) -> List<Version> {
  lost = Map.of_pairs([(root, Set.of(edits.map(made => made.stamp())))])
  @referee.forget(0)
  @referee.inspect_losses(@log, lost)
  @log.write_off(lost)
}

test "lost writes are listed in order and count as never made, so what they replaced is live" {
  var game = game_after(Edit.all)
  game.inspect(1, holding([:first]))
  expect game.lose([:withdrawal, :second]) == [Edit.second.version, Edit.withdrawal.version]

  game.audit(0, holding([:first]))
  expect game.inspect(1, holding([])) fails Violation { offense: :lost, .. }
  expect game.inspect(0, holding([:second])) fails Violation { offense: :forged, .. }
}

test "a write that another mirror knows of may not be listed as lost" {
  var game = game_after(Edit.all)
  game.inspect(1, holding([each(Edit.second, :withdrawal)]))
  expect game.lose([:second]) fails Violation { mirror: 1, offense: :written_off, .. }
}

test "a mirror may not go until its heir has heard of all its writes, even purged ones" {
  var mirror = mirror_with_harbor()
  earlier = copy mirror.buckets
  inspect_handover(mirror, earlier)
  expect inspect_handover(mirror, Map()) fails Violation { offense: :left_early, .. }

  _ = mirror.withdraw(harbor, at(0))
  _ = mirror.purge(at(30))
  expect inspect_handover(mirror, earlier) fails Violation { offense: :left_early, .. }
}

test "a mirror may not go while its heir has a gap in what it has heard" {
  var mirror = mirror_with_harbor(), heir = new_mirror(1, depth: 1)
  _ = mirror.publish(harbor, "marina".bytes, at(0))
  leaf = mirror.leaf_of(harbor)
  patch = mirror.patch_for(leaf, Seen.new()).without(Set.of([Edit.first.stamp()]))
  _ = heir.receive(:finish(leaf, patch))
  expect inspect_handover(mirror, heir.buckets) fails Violation { offense: :left_early, .. }
}

test "a restored mirror has to know of its backup's withdrawals, unless they were lost" {
  var mirror = new_mirror(1, depth: 0), seen = Seen.new()
  var game = game_after(Edit.all)
  for _ in Edit.all {
    inspect_restore(game.log, mirror, root, seen)
    _ = seen.issue(0)
  }

  expect inspect_restore(game.log, mirror, root, seen) fails Violation { offense: :forgot, .. }
  _ = game.lose([:withdrawal])
  inspect_restore(game.log, mirror, root, seen)
}
