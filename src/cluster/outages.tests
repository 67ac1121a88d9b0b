import ../helpers { airport, harbor, image }

test "a mirror refuses to write or crash while it's down, to restart twice or to withdraw nothing" {
  var cluster = new_cluster(3)
  cluster.crash(0)
  expect cluster.publish(0, harbor, "docks".bytes) fails Refusal.down
  expect cluster.withdraw(0, harbor) fails Refusal.down
  expect cluster.crash(0) fails Refusal.down
  expect cluster.restart(1) fails Refusal.already_running
  expect cluster.withdraw(1, harbor) fails Refusal.nothing_to_withdraw
}

test "nothing crosses a split until it heals" {
  var cluster = new_cluster(3)
  cluster.split([0, 1])
  cluster.publish(0, harbor, "docks".bytes)
  cluster.run_for(5s)
  expect cluster.shows(1, harbor) == image("docks") and cluster.shows(2, harbor) is none

  cluster.heal()
  cluster.run_for(5s)
  expect cluster.shows(2, harbor) == image("docks")
}

test "a marker is purged while a mirror is down, and that mirror's old copy still goes" {
  var cluster = new_cluster(3)
  cluster.publish(0, harbor, "docks".bytes)
  cluster.run_for(5s)
  cluster.publish(2, airport, "runway".bytes)
  cluster.crash(2)
  cluster.withdraw(1, harbor)
  cluster.run_for(5s)
  expect cluster.shows(0, harbor) == :marker
  cluster.run_for(30s)
  expect cluster.shows(0, harbor) is none and cluster.shows(1, harbor) is none

  cluster.restart(2)
  expect cluster.shows(2, harbor) == image("docks")
  cluster.run_for(5s)
  for id in 0..3 {
    expect cluster.shows(id, harbor) is none and cluster.shows(id, airport) == image("runway")
  }

  expect cluster.referee.dropped_without_marker == 1
}

type Edit = update | withdrawal | long_wait
type Edits = List<(Edit, Bool)> where it.size <= 8

test "an old copy counts as outliving its marker just if that was purged while it was away" (
  edits: Edits,
) {
  set_time_limit(120s)
  var cluster = new_cluster(3), was_purged = false
  cluster.publish(2, harbor, "docks".bytes)
  _ = cluster.settle()
  cluster.crash(2)
  for (change, is_at_first) in edits {
    id = if is_at_first { 0 } else { 1 }
    match change {
      :update => cluster.publish(id, harbor, "marina".bytes)
      :withdrawal => cluster.withdraw(id, harbor) catch Refusal(_) {}
      :long_wait => cluster.run_for(1m)
    }

    _ = cluster.settle()
    if cluster.shows(0, harbor) is none { was_purged = true }
  }

  _ = cluster.finish()
  expect cluster.referee.dropped_without_marker == if was_purged { 1 } else { 0 }
}

test "the referee catches a mirror that returns with a blank disk" {
  var cluster = new_cluster(3)
  cluster.publish(1, harbor, "docks".bytes)
  cluster.crash_with(1, Map())

  var explanation = ""
  _ = cluster.finish() catch Violation(violation) {
    explanation = cluster.explain(violation)
    0s
  }

  expect explanation
    == "a rule was broken at 0s, for tile 3/4/2: a lacks an image that nobody withdrew or replaced"
}
