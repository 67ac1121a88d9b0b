// A simulated network that loses, delays and repeats messages, and can be split in two. The same
// seed always gives the same faults.
import random
import ./mirrors { Message }
import ./rosters { Edition }
import ./stamps { MirrorId }

pub type Percent = Int where 0 <= it <= 100, "must be from 0 to 100"

// The limit keeps sums of these far from the ends of the simulated clock.
pub type Span = Duration where 0s <= it <= 365 * 24h, "must be from 0s to a year"

// The least time that a message takes, and the exact time on a calm network.
pub const latency = 10ms

pub data Faults {
  loss: Percent = 0,
  repeat: Percent = 0,
  delay: Span = 0s,  // Any message may take this much longer.
  late: Percent = 0,
  late_by: Span = 0s,  // A late message may take this much longer again.
}

pub data Packet { from: MirrorId, to: MirrorId, sent_under: Edition, message: Message }

// `order` breaks ties, so that a run doesn't depend on how the heap is laid out. The packet is
// boxed because the heap moves flights about, which is much of what a quiet round costs.
pub data Flight { arrival: Duration, order: Int, packet: Box<Packet> }

fn lands_first(a: Flight, b: Flight) -> Bool { (a.arrival, a.order) < (b.arrival, b.order) }

pub data Traffic {
  sent: Int = 0,
  lost: Int = 0,  // Both copies of a repeated message count, if both are stopped on their way.
  repeated: Int = 0,
  late: Int = 0,
  // What the sent messages held.
  fingerprints: Int = 0,
  images: Int = 0,
}

fn Traffic.count(edit self, message: Message) {
  @sent += 1
  match message {
    :compare(digests) | :tell(digests) => @fingerprints += digests.size
    :ask(_, _) | :poll(_) => {}
    :offer(_, patch) | :finish(_, patch) => @images += patch.image_count()
  }
}

pub type Network {
  pub readonly faults: Faults,
  pub is_calm: Bool = false,           // While it's calm, new messages suffer no faults.
  pub cut_off: Set<MirrorId> = Set(),  // These mirrors can only reach each other.
  pub readonly traffic: Traffic = Traffic {},
  pub readonly last_delayed_arrival: Duration = 0s,
  rng: random.Rng,
  flights: Heap<Flight> = Heap(),
  flight_count: Int = 0,
}

pub fn Network.new(faults: Faults, rng: random.Rng) -> Network { Network { faults, rng } }

pub fn Network.connects(self, a: MirrorId, b: MirrorId) -> Bool {
  @cut_off.has(a) == @cut_off.has(b)
}

// Gives the packet back if it was lost, so that a trace can show it without keeping a copy.
pub fn Network.send(edit self, now: Duration, take packet: Packet) -> Packet? {
  @traffic.count(packet.message)
  if not @connects(packet.from, packet.to) or @happens(@faults.loss) {
    @traffic.lost += 1
    return packet
  }

  if @happens(@faults.repeat) {
    @traffic.repeated += 1
    @launch(now, packet)
  }

  @launch(now, packet)
  none
}

fn Network.launch(edit self, now: Duration, take packet: Packet) {
  var arrival = now + latency
  if not @is_calm {
    arrival += random_span(edit @rng, @faults.delay)
    if @happens(@faults.late) {
      @traffic.late += 1
      arrival += random_span(edit @rng, @faults.late_by)
    }

    @last_delayed_arrival = max(@last_delayed_arrival, arrival)
  }

  @flights.push(Flight { arrival, order: @flight_count, packet: Box.of(packet) }, lands_first)
  @flight_count += 1
}

fn Network.happens(edit self, chance: Percent) -> Bool { not @is_calm and @rng.below(100) < chance }

// Removes the next message to arrive, if it arrives by the deadline.
pub fn Network.land(edit self, deadline: Duration) -> Flight? {
  if (try @flights.peek()).arrival > deadline { return none }
  @flights.pop(lands_first)
}

// Counts a message that landed, but at a split or at a mirror that's down, or that was ignored.
pub fn Network.count_stopped(edit self) { @traffic.lost += 1 }

// Returns a whole number of milliseconds, from 0 to `limit`.
pub fn random_span(edit rng: random.Rng, limit: Duration) -> Duration {
  Duration.from_ms(rng.between(0, limit.ms()))
}
