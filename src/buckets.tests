import ./helpers { airport, at, harbor, image, version }

test "a write replaces its own tile and no other" {
  var bucket = Bucket.new()
  expect bucket.look_up(harbor) is none

  first = bucket.write(0, version(harbor, image("old"), 9))
  _ = bucket.write(0, version(airport, image("runway")))
  _ = bucket.write(0, version(harbor, image("new"), 1))  // The clock has gone backward.
  expect bucket.look_up(harbor) == image("new")
  expect bucket.look_up(airport) == image("runway")
  expect bucket.has_retired(first)
}

test "a marker lasts until the cutoff, and what it withdrew stays retired" {
  var bucket = Bucket.new()
  published = bucket.write(0, version(harbor, image("docks")))
  _ = bucket.write(0, version(airport, image("runway")))
  _ = bucket.write(0, version(harbor, :marker, 10))

  bucket.purge(at(9))
  expect bucket.look_up(harbor) == :marker
  expect bucket.oldest_marker() == at(10)

  bucket.purge(at(10))
  expect bucket.look_up(harbor) is none
  expect bucket.oldest_marker() is none
  expect bucket.look_up(airport) == image("runway")
  expect bucket.has_retired(published)
}
