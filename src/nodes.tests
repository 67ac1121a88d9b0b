import ./helpers { mirror_with_harbor }

test "a crash and a restart leave a mirror as it was, whether it was serving, filling or leaving" {
  var node = Node.new(mirror_with_harbor(), Moment.epoch())
  status = each(Status.serving, :filling, :leaving)
  if status is :filling { node.begin_filling(3, 5s) }
  if status is :leaving { node.begin_leaving(3) }
  before = copy node

  node.crash()
  expect node.status() == :down and node.survey() == before.survey()
  node.restart(Mirror.start(0, 0, before.mirror().policy, node.disk()))
  expect node.status() == status and node == before
}

test "a filling whose survey begins again is still timed from its start" {
  var node = Node.new(mirror_with_harbor(), Moment.epoch())
  node.begin_filling(3, 5s)
  node.begin_filling(4, 9s)
  expect node.survey() == Survey.to_fill(4) and node.filling_since() == 5s

  node.begin_serving()
  expect node.survey() is none and node.filling_since() is none
}
