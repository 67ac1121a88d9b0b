import ./helpers { airport, at, harbor, image, new_mirror, numbered }

test "a tile can be published, withdrawn and published again" {
  var mirror = new_mirror(0)
  expect mirror.withdraw(harbor, at(0)) is none

  _ = mirror.publish(harbor, "docks".bytes, at(1))
  expect mirror.look_up(harbor) == image("docks")
  expect mirror.withdraw(harbor, at(2)) is not none
  expect mirror.look_up(harbor) == :marker
  expect mirror.withdraw(harbor, at(3)) is none

  _ = mirror.publish(harbor, "marina".bytes, at(4))
  expect mirror.look_up(harbor) == image("marina")
  expect not mirror.has_markers()
}

test "each marker is purged when its life is up" {
  var mirror = new_mirror(0, depth: each(0, 2))
  for (tile, seconds) in [(harbor, 10), (airport, 20)] {
    _ = mirror.publish(tile, "roads".bytes, at(0))
    _ = mirror.withdraw(tile, at(seconds))
  }

  expect mirror.purge(at(39)).is_empty()
  expect mirror.purge(at(40)) == [mirror.leaf_of(harbor)]
  expect mirror.look_up(harbor) is none and mirror.look_up(airport) == :marker
  expect mirror.purge(at(50)) == [mirror.leaf_of(airport)]
  expect not mirror.has_markers()
}

test "a restart rebuilds all that was in memory" {
  var mirror = new_mirror(0)
  _ = mirror.publish(harbor, "docks".bytes, at(0))
  _ = mirror.publish(airport, "runway".bytes, at(0))
  _ = mirror.withdraw(harbor, at(1))
  expect Mirror.start(0, 0, mirror.policy, mirror.buckets) == mirror
}

// Runs one whole repair on a perfect network, and returns its messages.
fn repair(edit first: Mirror, edit second: Mirror) -> List<Message> {
  var all = List<Message>(), turn: List<Message> = [first.begin_repair()], is_to_second = true
  while not turn.is_empty() {
    edit receiver = if is_to_second { second } else { first }
    var replies = List<Message>()
    for message in turn { replies.append(receiver.receive(message)) }
    all.append(replace(edit turn, replies))
    is_to_second = not is_to_second
  }

  all
}

fn versions_in(messages: [Message]) -> List<Version> {
  messages.flat_map(message => match message {
    :offer(_, patch) | :finish(_, patch) => patch.news.values()
    :compare(_) | :ask(_, _) | :poll(_) | :tell(_) => List<Version>()
  })
}

test "among 2,000 tiles, no change costs one fingerprint, and one costs one path and one image" {
  depth = each(2, 3)
  var first = new_mirror(0, depth), second = new_mirror(1, depth)
  for number in 0..2000 { _ = first.publish(numbered(number), "roads".bytes, at(0)) }

  expect versions_in(repair(edit first, edit second)).size == 2000
  expect repair(edit first, edit second) == [first.begin_repair()]

  edit changed = if each(true, false) { first } else { second }
  _ = changed.publish(harbor, "marina".bytes, at(1))

  messages = repair(edit first, edit second)
  expect messages.count(message => message is :compare(_)) == 1 + depth
  expect messages.count(message => message is :ask(_, _)) == 1
  expect versions_in(messages).map(sent => sent.content) == [image("marina")]
  expect first.buckets == second.buckets
}

test "a purge with nothing due doesn't take longer for all the markers that are waiting" {
  var mirror = new_mirror(0, depth: 4)
  for number in 0..10_000 {
    _ = mirror.publish(numbered(number), "roads".bytes, at(0))
    _ = mirror.withdraw(numbered(number), at(0))
  }

  // To look at every marker each time would take minutes.
  for _ in 0..10_000_000 { expect mirror.purge(at(29)).is_empty() }
  _ = mirror.purge(at(30))
  expect not mirror.has_markers()
}

test "to purge one marker doesn't take longer for all the others that are waiting" {
  set_time_limit(120s)
  var mirror = new_mirror(0, depth: 5)
  count = 100_000
  for number in 0..count {
    _ = mirror.publish(numbered(number), "roads".bytes, at(number))
    _ = mirror.withdraw(numbered(number), at(number))
  }

  for number in 0..count {
    expect mirror.purge(at(number + 30)) == [mirror.leaf_of(numbered(number))]
    expect mirror.purge(at(number + 30)).is_empty()
  }

  expect not mirror.has_markers()
}

test "one repair carries changes both ways, at any depth" {
  depth = each(0, 1, 2, 15)
  var first = new_mirror(0, depth), second = new_mirror(1, depth)
  _ = first.publish(harbor, "docks".bytes, at(0))
  _ = second.publish(airport, "runway".bytes, at(0))

  expect versions_in(repair(edit first, edit second)).size == 2
  expect first.buckets == second.buckets
  expect first.look_up(airport) == image("runway") and second.look_up(harbor) == image("docks")
}

test "a mirror with a new disk uses no stamp twice, and keeps its place in ties" {
  var before = new_mirror(0), other = new_mirror(1)
  _ = before.publish(harbor, "docks".bytes, at(0))
  _ = repair(edit before, edit other)
  _ = other.publish(airport, "from the second".bytes, at(5))

  var wiped = Mirror.start(0, 2, before.policy, Map())
  _ = wiped.publish(harbor, "marina".bytes, at(5))
  _ = wiped.publish(airport, "from the first".bytes, at(5))
  _ = repair(edit wiped, edit other)
  for mirror in [wiped, other] {
    expect mirror.look_up(harbor) == image("marina")
    expect mirror.look_up(airport) == image("from the second")
  }
}

test "a purged withdrawal spreads through a mirror that never had the tile or its marker" {
  var home = new_mirror(0), away = new_mirror(1), bystander = new_mirror(2)
  _ = home.publish(harbor, "docks".bytes, at(0))
  _ = repair(edit home, edit away)
  _ = home.withdraw(harbor, at(1))
  _ = home.purge(at(31))
  _ = away.publish(airport, "runway".bytes, at(40))

  expect versions_in(repair(edit home, edit bystander)).is_empty()
  _ = repair(edit away, edit bystander)
  expect away.look_up(harbor) is none and bystander.look_up(harbor) is none
  expect bystander.look_up(airport) == image("runway")
}

test "a patch from a tree of another depth is refused, and changes nothing" {
  var sender = new_mirror(0, depth: each(0, 1, 3)), receiver = new_mirror(1, depth: 2)
  _ = sender.publish(harbor, "docks".bytes, at(0))
  leaf = sender.leaf_of(harbor)
  patch = sender.patch_for(leaf, Seen.new())

  expect receiver.receive(each(Message.offer(leaf, patch), :finish(leaf, patch))) fails NotALeaf {}
  expect receiver == new_mirror(1, depth: 2)
}

test "a mirror meets each of its four peers in any four rounds running" (first_round: u32) {
  id = each(0..5)
  partners = List.filled_by(4, round => partner(id, 5, Int(first_round) + round))
  expect (partners + [id]).sorted() == [0, 1, 2, 3, 4]
}

test "a repair finds a gap in what a mirror has seen, and sends just what's missing" {
  var first = new_mirror(0, depth: 0), second = new_mirror(1, depth: 0)
  skipped = first.publish(harbor, "docks".bytes, at(0))
  is_replaced = each(false, true)  // If it is, the two hold the same and differ only by the gap.
  _ = first.publish(if is_replaced { harbor } else { airport }, "roads".bytes, at(0))
  patch = first.patch_for(digests.root, Seen.new()).without(Set.of([skipped]))
  _ = second.receive(:finish(digests.root, patch))
  expect first.digest(digests.root) != second.digest(digests.root)

  messages = if each(true, false) {
    repair(edit first, edit second)
  } else {
    repair(edit second, edit first)
  }

  expect versions_in(messages).map(sent => sent.content)
    == if is_replaced { List<Content>() } else { [image("docks")] }
  expect first.buckets == second.buckets
}
