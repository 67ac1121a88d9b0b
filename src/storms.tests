// In these tests the referee does most of the checking, and fails the run if a rule is broken.
import ./cluster { Setup }
import ./helpers { numbered }
import ./mirrors { Policy }
import ./network { Faults }

const rough = Faults { loss: 20, repeat: 20, delay: 500ms, late: 5, late_by: 30s }

const small = Storm {
  mirrors: 4,
  tiles: 12,
  writes: 80,
  crashes: 4,
  splits: 2,
  outage: 20s,
  length: 40s,
}

fn after(storm: Storm, setup: Setup) -> Cluster {
  var cluster = Cluster.new(storm.names(), setup)
  _ = storm.run(edit cluster, setup.seed)
  cluster
}

fn setup_with(seed: Int, faults: Faults = rough, marker_life: Duration = 3s) -> Setup {
  Setup { seed, policy: Policy { depth: 1, marker_life }, faults, skew: 5s }
}

type Few = Int where 0 <= it <= 3

test "the rules hold in any storm, and every mirror ends up showing the same map" (
  seed: u32,
  extra_mirrors: Few,
  depth: Few,
  marker_life: Few,
) {
  set_time_limit(120s)
  storm = Storm { ..small, mirrors: 2 + extra_mirrors }
  policy = Policy { depth, marker_life: marker_life * 4s }
  cluster = after(storm, Setup { ..setup_with(Int(seed)), policy })

  pool = List.filled_by(storm.tiles, numbered)
  maps = List.filled_by(storm.mirrors, id => pool.map(tile => cluster.look_up(id, tile)))
  expect maps.all(map => map == maps[0])
  expect maps[0].count(shown => shown is not none) == cluster.log.live_tile_count()
}

test "storms do reach the hard case, where an old copy returns after its marker is gone" {
  expect List
      .filled_by(20, seed => after(small, setup_with(seed)))
      .count(cluster => cluster.referee.dropped_without_marker > 0)
    >= 10
}

test "no old copy outlives its marker in a storm that's over before any marker expires" {
  expect after(small, setup_with(each(0..5), marker_life: 5m)).referee.dropped_without_marker == 0
}

test "the rules hold when a fault strikes every message" {
  faults = each(Faults { loss: 100 }, Faults { repeat: 100 }, Faults { late: 100, late_by: 1m })
  _ = after(small, setup_with(each(0..5), faults))
}

test "the rules hold when everything happens at one instant, or nothing happens at all" {
  storm =
    each(Storm { ..small, length: 0s }, Storm { ..small, writes: 0 }, Storm { ..small, tiles: 1 })
  _ = after(storm, setup_with(each(0..5), marker_life: 0s))
}

test "on a perfect network, each image is sent once to each other mirror" {
  // There are so many tiles that none is written twice.
  storm = Storm { ..small, tiles: 1 << 40, withdrawals: 0, crashes: 0, splits: 0 }
  cluster = after(storm, setup_with(each(0..5), Faults {}))
  expect cluster.network.traffic.images == storm.writes * (storm.mirrors - 1)
}

test "repeats add nothing to what the mirrors send" (seed: u32, repeat: Percent, depth: Few) {
  set_time_limit(120s)
  policy = Policy { depth, marker_life: 3s }

  // With no delays, both copies arrive together, so the two runs are otherwise the same.
  plain = after(small, Setup { ..setup_with(Int(seed), Faults {}), policy }).network.traffic
  echoed =
    after(small, Setup { ..setup_with(Int(seed), Faults { repeat }), policy }).network.traffic
  expect echoed.sent == plain.sent and echoed.images == plain.images
}

test "the rules hold while mirrors come and go, and all that stay end up serving the same map" (
  seed: u32,
  joins: Few,
  wipes: Few,
  retires: Few,
  depth: Few,
) {
  set_time_limit(120s)
  storm = Storm { ..small, mirrors: 3, joins, wipes: 2 * wipes, retires }
  cluster =
    after(storm, Setup { ..setup_with(Int(seed)), policy: Policy { depth, marker_life: 3s } })

  pool = List.filled_by(storm.tiles, numbered)
  maps = cluster.roster.members.map(id => pool.map(tile => cluster.look_up(id, tile)))
  expect maps.size >= 2 and maps.all(map => map == maps[0])
  expect maps[0].count(shown => shown is not none) == cluster.log.live_tile_count()
}

test "the rules hold when mirrors come and go at one instant, or every message meets a fault" {
  storm = Storm { ..small, joins: 4, wipes: 4, retires: 6, length: each(0s, 20s) }
  faults = each(Faults { loss: 100 }, Faults { repeat: 100 }, Faults { late: 100, late_by: 20s })
  cluster = after(storm, setup_with(each(0..3), faults))
  expect cluster.roster.members.all(id => cluster.status(id) is :serving)
}
