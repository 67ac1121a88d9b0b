import ./helpers { airport, at, harbor, image, version }

test "a write replaces its own tile and no other" {
  var bucket = Bucket.new()
  expect bucket.look_up(harbor) is none

  first = bucket.write(0, version(harbor, image("old"), 9))
  _ = bucket.write(0, version(airport, image("runway")))
  _ = bucket.write(0, version(harbor, image("new"), 1))  // The clock has gone backward.
  expect bucket.look_up(harbor) == image("new")
  expect bucket.look_up(airport) == image("runway")
  expect bucket.has_retired(first)
}

test "a marker lasts until the cutoff, and what it withdrew stays retired" {
  var bucket = Bucket.new()
  published = bucket.write(0, version(harbor, image("docks")))
  _ = bucket.write(0, version(airport, image("runway")))
  _ = bucket.write(0, version(harbor, :marker, 10))

  bucket.purge(at(9))
  expect bucket.look_up(harbor) == :marker
  expect bucket.oldest_marker() == at(10)

  bucket.purge(at(10))
  expect bucket.look_up(harbor) is none
  expect bucket.oldest_marker() is none
  expect bucket.look_up(airport) == image("runway")
  expect bucket.has_retired(published)
}

fn Bucket.pull(edit self, peer: Bucket) { @apply(peer.patch_for(@seen)) }

test "a returning bucket drops what was withdrawn and keeps what's new, after the marker is gone" {
  var home = Bucket.new(), away = Bucket.new()
  _ = home.write(0, version(harbor, image("docks")))
  away.pull(home)

  _ = away.write(1, version(airport, image("runway")))
  _ = home.write(0, version(harbor, :marker, 10))
  home.purge(at(10))
  expect home.versions.is_empty()

  if each(true, false) { home.pull(away) }  // It makes no difference who asks first.
  away.pull(home)
  home.pull(away)
  expect home == away
  expect home.look_up(harbor) is none
  expect home.look_up(airport) == image("runway")
}

test "a patch that arrives again after the purge brings nothing back" {
  var author = Bucket.new(), peer = Bucket.new()
  _ = author.write(0, version(harbor, image("docks")))
  late = author.patch_for(peer.seen)
  peer.apply(late)
  _ = peer.write(1, version(harbor, :marker))
  peer.purge(at(0))

  peer.apply(late)
  expect peer.versions.is_empty()
  expect peer.is_ahead_of(late)
}

test "a patch carries only the versions that the peer hasn't seen" {
  var author = Bucket.new(), peer = Bucket.new()
  known = author.write(0, version(harbor, image("docks")))
  peer.pull(author)
  fresh = author.write(0, version(airport, image("runway")))

  patch = author.patch_for(peer.seen)
  expect patch.kept.keys() == [known]
  expect patch.news.keys() == [fresh]
  peer.apply(patch)
  expect not peer.is_ahead_of(patch)

  var stranger = Bucket.new()
  expect stranger.apply(patch) fails WrongPatch {}
}

test "a bucket that has purged a marker is ahead of one that hasn't" {
  var slow = Bucket.new(), fast = Bucket.new()
  _ = slow.write(0, version(harbor, :marker))
  fast.pull(slow)
  fast.purge(at(0))

  patch = slow.patch_for(fast.seen)
  fast.apply(patch)
  expect fast.is_ahead_of(patch)
}

table Rivalry        | first: Content | first_time: Int | second: Content | winner: Content {
  later_write_wins   | image("a")     | 6               | image("b")      | image("a")
  earlier_one_loses  | image("a")     | 4               | image("b")      | image("b")
  higher_id_wins_tie | image("a")     | 5               | image("b")      | image("b")
  image_beats_marker | :marker        | 6               | image("b")      | image("b")
  two_withdrawals    | :marker        | 5               | :marker         | :marker
}

test "both sides pick the same winner among rival writes, and a withdrawal removes them all" {
  rivalry = each(Rivalry.all)
  var first = Bucket.new(), second = Bucket.new()
  _ = first.write(0, version(harbor, rivalry.first, rivalry.first_time))
  _ = second.write(1, version(harbor, rivalry.second, 5))
  first.pull(second)
  second.pull(first)
  expect first.look_up(harbor) == rivalry.winner
  expect second.look_up(harbor) == rivalry.winner

  _ = first.write(0, version(harbor, :marker, 7))
  first.purge(at(7))
  second.pull(first)
  expect second.look_up(harbor) is none
}
