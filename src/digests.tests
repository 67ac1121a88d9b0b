import ./helpers { airport, at, harbor, image, version }

test "a tile's leaf lies under its leaf in a shallower tree" (tile: Tile, depth: Depth) {
  leaf = leaf_of(tile, depth)
  if leaf.parent() is some(parent) {
    expect parent == leaf_of(tile, depth - 1)
    expect parent.children().has(leaf)
  } else {
    expect leaf == root
  }
}

test "neighboring tiles are spread evenly over the leaves" {
  var counts = Map<Branch, Int>()
  for x in 0..40 {
    for y in 0..40 { counts.increment(leaf_of(Tile { zoom: 12, x, y }, 1)) }
  }

  expect counts.size == 16 and counts.all((_, count) => 60 < count < 140)
}

test "a write changes the branches above its leaf, and no others" {
  var tree = Tree.new(2), bucket = Bucket.new()
  leaf = Branch { level: 2, prefix: 0xa3 }
  tree.update(leaf, bucket)
  expect tree.fingerprint(root) == blank

  _ = bucket.write(0, version(harbor, image("docks")))
  tree.update(leaf, bucket)
  expect tree.fingerprints.keys().map(branch => "{branch}") == ["#a3", "#a", "root"]

  var elsewhere = Tree.new(2)
  elsewhere.update(Branch { level: 2, prefix: 0xa4 }, bucket)
  expect elsewhere.fingerprint(root) != tree.fingerprint(root)
}

test "a bucket's fingerprint doesn't depend on the order in which it heard of writes" {
  var first = Bucket.new(), second = Bucket.new()
  _ = first.write(0, version(harbor, image("docks")))
  _ = second.write(1, version(airport, image("runway")))
  expect fingerprint_of(first) != fingerprint_of(second)

  first.apply(second.patch_for(first.seen))
  second.apply(first.patch_for(second.seen))
  expect fingerprint_of(first) == fingerprint_of(second)
}

test "a bucket that has purged a marker differs from one that holds it, and from a new one" {
  var bucket = Bucket.new()
  _ = bucket.write(0, version(harbor, :marker))
  with_marker = fingerprint_of(bucket)
  bucket.purge(at(0))
  expect fingerprint_of(bucket) != with_marker
  expect fingerprint_of(bucket) != fingerprint_of(Bucket.new())
}
