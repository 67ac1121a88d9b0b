const every_fault = Faults { loss: 20, repeat: 10, delay: 1s, late: 5, late_by: 1m }

fn packet(from: MirrorId, to: MirrorId) -> Packet {
  Packet { from, to, sent_under: 0, message: :compare([]) }
}

// Sends 1,000 messages at once, and returns them as they arrive. Each one's sender is its number.
fn Network.carry_burst(edit self) -> List<Flight> {
  for number in 0..1000 { _ = @send(0s, packet(number, 0)) }
  var flights = List<Flight>()
  while @land(1h) is some(flight) { flights.push(flight) }
  flights
}

test "messages are lost, repeated, delayed and reordered at about the given rates" {
  var network = Network.new(every_fault, random.new(1))
  flights = network.carry_burst()
  senders = flights.map(flight => flight.packet.from)
  traffic = network.traffic

  expect Set.of(senders).size == 1000 - traffic.lost and 150 < traffic.lost < 250
  expect senders.size == 1000 - traffic.lost + traffic.repeated and 50 < traffic.repeated < 110
  expect 20 < flights.count(flight => flight.arrival > 1s + latency) <= traffic.late < 70
  expect not senders.is_sorted()
  expect flights.map(flight => flight.arrival).is_sorted()
  expect flights.last()?.arrival == network.last_delayed_arrival
}

test "a calm network delivers each message once, in order" {
  var network = Network.new(every_fault, random.new(1))
  network.is_calm = true
  expect network.carry_burst().map(flight => flight.packet.from) == List.filled_by(1000, n => n)
}

test "no message arrives early" {
  var network = Network.new(Faults {}, random.new(1))
  expect network.send(1s, packet(0, 1)) is none
  expect network.land(1009ms) is none
  expect network.land(1010ms)?.packet.value == packet(0, 1)
}

test "a split stops messages between its sides, and not within them" {
  var network = Network.new(Faults {}, random.new(1))
  network.cut_off = Set.of([2, 3])
  for within in [packet(0, 1), packet(2, 3)] { expect network.send(0s, within) is none }
  for across in [packet(1, 2), packet(3, 0)] { expect network.send(0s, across) == across }
}
