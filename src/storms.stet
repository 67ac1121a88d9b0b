// A storm is a random run: publishers write all over the map while mirrors crash, come and go,
// and the network splits.
import cli
import random
import unicode
import ./cluster { Cluster, Names, Refusal }
import ./network { Percent, Span, random_span }
import ./seeds { Stream }
import ./stamps { MirrorId }
import ./tiles

pub type MirrorCount = Int where 2 <= it <= 1 << 56
pub type TileCount = Int where 1 <= it <= 1 << 60  // The deepest zoom level alone has this many.

pub data Storm {
  mirrors: MirrorCount = 5,   // how many mirrors there are
  tiles: TileCount = 500,     // how many different tiles may be written
  writes: Size = 3000,        // how many times publishers try to write one
  withdrawals: Percent = 30,  // percent of those that are withdrawals
  crashes: Size = 12,         // how many times a mirror is told to crash
  splits: Size = 4,           // how many times the network splits
  joins: Size = 0,            // how many mirrors join
  wipes: Size = 0,            // how many times a mirror's disk is destroyed
  retires: Size = 0,          // how many times a mirror is told to retire
  outage: Span = 2m,          // the longest that a crash or a split lasts
  length: Span = 10m,         // how long the storm lasts
}

pub Storm is cli.Cli

// Crashes are numbered, so that each restart finds its mirror. For `pick`, see `picked_member`.
type Event =
  | write
  | crash(number: Size, pick: Int)
  | restart(number: Size)
  | split
  | heal
  | join
  | wipe
  | retire

data Tally {
  published: Int = 0,
  withdrawn: Int = 0,
  refused_writes: Int = 0,  // Its mirror wasn't serving, or had no image to withdraw.
  crashes: Int = 0,
  joined: Int = 0,
  wiped: Int = 0,
  retired: Int = 0,
  lost_writes: Int = 0,
}

// What a storm has to remember from one event to the next.
data Progress {
  rng: random.Rng,
  tally: Tally = Tally {},
  victims: Map<Size, MirrorId> = Map(),  // The mirror that each crash picked, by its number.
}

pub fn Storm.names(self) -> Names { List.filled_by(@mirrors, name_of) }

fn name_of(id: MirrorId) -> Text { "m{id + 1}" }

// Runs the storm, lets the cluster recover, and describes how it went.
pub fn Storm.run(self, edit cluster: Cluster, seed: Int) -> Text {
  var progress = Progress { rng: Stream.storm.open(seed) }
  for (time, event) in @schedule(edit progress.rng) {
    cluster.run_for(time - cluster.now)

    // Outages may overlap, so a crash or a restart can be refused too.
    @carry_out(event, edit cluster, edit progress) catch Refusal(_) {
      if event is :write { progress.tally.refused_writes += 1 }
    }
  }

  cluster.run_for(@length - cluster.now)
  time_to_agree = cluster.finish()
  @report(cluster, progress.tally, time_to_agree)
}

fn Storm.schedule(self, edit rng: random.Rng) -> List<(Duration, Event)> {
  var events = List<(Duration, Event)>()
  for _ in 0..@writes { events.push((random_span(edit rng, @length), :write)) }
  for number in 0..@crashes {
    pick = rng.below(@mirrors + @joins)  // There are never more members than this.
    events.append(@draw_outage(edit rng, :crash(number, pick), :restart(number)))
  }

  for _ in 0..@splits { events.append(@draw_outage(edit rng, :split, :heal)) }
  for (count, event) in [(@joins, Event.join), (@wipes, Event.wipe), (@retires, Event.retire)] {
    for _ in 0..count { events.push((random_span(edit rng, @length), event)) }
  }

  events.retain(((time, _)) => time <= @length)
  events.sort_by(((time, _)) => time)
  events
}

fn Storm.draw_outage(
  self,
  edit rng: random.Rng,
  begin: Event,
  end: Event,
) -> List<(Duration, Event)> {
  start = random_span(edit rng, @length)
  [(start, begin), (start + random_span(edit rng, @outage), end)]
}

fn Storm.carry_out(self, event: Event, edit cluster: Cluster, edit progress: Progress) {
  edit rng = progress.rng
  edit tally = progress.tally
  match event {
    :write => {
      id = any_member(cluster, edit rng)
      tile = tiles.numbered(rng.below(@tiles)) else panic("the map has at least that many tiles")
      if rng.below(100) < @withdrawals {
        cluster.withdraw(id, tile)
        tally.withdrawn += 1
      } else {
        cluster.publish(id, tile, "image-{tally.published + 1}".bytes)
        tally.published += 1
      }
    }
    :crash(number, pick) => {
      id = picked_member(cluster, pick)
      progress.victims[number] = id
      cluster.crash(id)
      tally.crashes += 1
    }
    :restart(number) => cluster.restart(progress.victims[number])
    :split => {
      count = rng.between(1, cluster.roster.members.size - 1)
      cluster.split(rng.sample(cluster.roster.members, count))
    }
    :heal => cluster.heal()
    :join => {
      cluster.join(name_of(cluster.names.size))
      tally.joined += 1
    }
    :wipe => {
      tally.lost_writes += cluster.wipe(any_member(cluster, edit rng)).size
      tally.wiped += 1
    }
    :retire => {
      cluster.retire(any_member(cluster, edit rng))
      tally.retired += 1
    }
  }
}

fn any_member(cluster: Cluster, edit rng: random.Rng) -> MirrorId {
  cluster.roster.members[rng.below(cluster.roster.members.size)]
}

// A crash's mirror is drawn with the schedule, and not by `any_member` when the crash comes, only
// so that each seed keeps the run that it had before mirrors could come and go. Who the members
// will be isn't known that early, so a pick counts around those of the moment.
fn picked_member(cluster: Cluster, pick: Int) -> MirrorId {
  cluster.roster.members[pick % cluster.roster.members.size]
}

fn Storm.report(self, cluster: Cluster, tally: Tally, time_to_agree: Duration) -> Text {
  traffic = cluster.network.traffic
  var counts: List<(Str, Int)> = [
    ("images published", tally.published),
    ("tiles withdrawn", tally.withdrawn),
    ("writes refused (not serving, or nothing to withdraw)", tally.refused_writes),
    ("crashes", tally.crashes),
  ]

  if @joins > 0 or @wipes > 0 or @retires > 0 {
    counts.append([
      ("mirrors joined", tally.joined),
      ("disks wiped", tally.wiped),
      ("mirrors retired", tally.retired),
      ("writes lost with a disk", tally.lost_writes),
      ("longest filling, in seconds", cluster.longest_filling.round_up(1s).seconds()),
    ])
  }

  counts.append([
    ("messages sent", traffic.sent),
    ("  lost, or stopped by a split or a crash", traffic.lost),
    ("  repeated", traffic.repeated),
    ("  very late", traffic.late),
    ("fingerprints sent", traffic.fingerprints),
    ("images sent", traffic.images),
    ("old copies dropped after their marker was gone", cluster.referee.dropped_without_marker),
    ("seconds to agree once the storm was over", time_to_agree.seconds()),
    ("tiles on every mirror at the end", cluster.log.live_tile_count()),
  ])

  rows: List<List<Text>> = counts.map(((label, count)) => [label, count.with_commas()])
  unicode.format_table(rows, [:left, :right])
}
