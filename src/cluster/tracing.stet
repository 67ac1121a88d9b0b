part of cluster

// What a run prints about itself.

// Prints a line that begins with the simulated time.
pub fn Cluster.announce(self, text: Str) {
  Console.print("{@now.float_seconds().to_fixed(3).pad_start(9)}s  {text}")
}

fn Cluster.trace_packet(self, arrow: Str, packet: Packet) {
  if @setup.is_traced {
    @announce("  {@names[packet.from]} {arrow} {@names[packet.to]}  {packet.message}")
  }
}

pub fn Cluster.explain(self, violation: Violation) -> Text {
  Violation { mirror, place, offense } = violation
  "a rule was broken at {@now}, for {place}: {@names[mirror]} {offense.description}"
}
