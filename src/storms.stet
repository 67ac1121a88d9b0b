// A storm is a random run: publishers write all over the map while mirrors crash and the network
// splits.
import cli
import random
import unicode
import ./cluster { Cluster, Names, Refusal }
import ./network { Percent, Span, random_span }
import ./stamps { MirrorId }
import ./tiles

pub type MirrorCount = Int where 2 <= it <= 1 << 56
pub type TileCount = Int where 1 <= it <= 1 << 60  // The deepest zoom level alone has this many.

pub data Storm {
  mirrors: MirrorCount = 5,   // how many mirrors there are
  tiles: TileCount = 500,     // how many different tiles may be written
  writes: Size = 3000,        // how many times publishers try to write one
  withdrawals: Percent = 30,  // percent of those that are withdrawals
  crashes: Size = 12,         // how many times a mirror is told to crash
  splits: Size = 4,           // how many times the network splits
  outage: Span = 2m,          // the longest that a crash or a split lasts
  length: Span = 10m,         // how long the storm lasts
}

pub Storm is cli.Cli

type Event = write | crash(MirrorId) | restart(MirrorId) | split | heal

// A write is refused if its mirror is down, or has no image to withdraw.
data Tally { published: Int = 0, withdrawn: Int = 0, refused_writes: Int = 0, crashes: Int = 0 }

pub fn Storm.names(self) -> Names { List.filled_by(@mirrors, id => "m{id + 1}") }

// Runs the storm, lets the cluster recover, and describes how it went.
pub fn Storm.run(self, edit cluster: Cluster, seed: Int) -> Text {
  var rng = random.stream(seed, 1), tally = Tally {}  // The network has a stream of its own.
  for (time, event) in @schedule(edit rng) {
    cluster.run_for(time - cluster.now)

    // Outages may overlap, so a crash or a restart can be refused too.
    @carry_out(event, edit cluster, edit rng, edit tally) catch Refusal(_) {
      if event is :write { tally.refused_writes += 1 }
    }
  }

  cluster.run_for(@length - cluster.now)
  time_to_agree = cluster.finish()
  report(cluster, tally, time_to_agree)
}

fn Storm.schedule(self, edit rng: random.Rng) -> List<(Duration, Event)> {
  var events = List<(Duration, Event)>()
  for _ in 0..@writes { events.push((random_span(edit rng, @length), :write)) }
  for _ in 0..@crashes {
    id = rng.below(@mirrors)
    events.append(@draw_outage(edit rng, :crash(id), :restart(id)))
  }

  for _ in 0..@splits { events.append(@draw_outage(edit rng, :split, :heal)) }
  events.retain(((time, _)) => time <= @length)
  events.sort_by(((time, _)) => time)
  events
}

fn Storm.draw_outage(
  self,
  edit rng: random.Rng,
  begin: Event,
  end: Event,
) -> List<(Duration, Event)> {
  start = random_span(edit rng, @length)
  [(start, begin), (start + random_span(edit rng, @outage), end)]
}

fn Storm.carry_out(
  self,
  event: Event,
  edit cluster: Cluster,
  edit rng: random.Rng,
  edit tally: Tally,
) {
  match event {
    :write => {
      id = rng.below(@mirrors)
      tile = tiles.numbered(rng.below(@tiles)) else panic("the map has at least that many tiles")
      if rng.below(100) < @withdrawals {
        cluster.withdraw(id, tile)
        tally.withdrawn += 1
      } else {
        cluster.publish(id, tile, "image-{tally.published + 1}".bytes)
        tally.published += 1
      }
    }
    :crash(id) => {
      cluster.crash(id)
      tally.crashes += 1
    }
    :restart(id) => cluster.restart(id)
    :split => {
      count = rng.between(1, @mirrors - 1)
      cluster.split(rng.sample(List.filled_by(@mirrors, id => id), count))
    }
    :heal => cluster.heal()
  }
}

fn report(cluster: Cluster, tally: Tally, time_to_agree: Duration) -> Text {
  traffic = cluster.network.traffic
  counts: List<(Str, Int)> = [
    ("images published", tally.published),
    ("tiles withdrawn", tally.withdrawn),
    ("writes refused (mirror down, or nothing to withdraw)", tally.refused_writes),
    ("crashes", tally.crashes),
    ("messages sent", traffic.sent),
    ("  lost, or stopped by a split or a crash", traffic.lost),
    ("  repeated", traffic.repeated),
    ("  very late", traffic.late),
    ("fingerprints sent", traffic.fingerprints),
    ("images sent", traffic.images),
    ("old copies dropped after their marker was gone", cluster.referee.dropped_without_marker),
    ("seconds to agree once the storm was over", time_to_agree.seconds()),
    ("tiles on every mirror at the end", cluster.referee.live_tile_count()),
  ]

  rows: List<List<Text>> = counts.map(((label, count)) => [label, count.with_commas()])
  unicode.format_table(rows, [:left, :right])
}
