// Time passes in rounds, in each of which every mirror has one turn, to purge and to begin a
// repair.
import ./stamps { MirrorId }

pub const round_length = 1s

// The next turn. The mirrors go in the order that they were named.
pub type Turn { pub readonly round: Size = 0, pub readonly mirror: MirrorId = 0, turn_count: Size }

pub fn Turn.first(mirror_count: Size) -> Turn { Turn { turn_count: mirror_count } }

// A round's turns are spread evenly over it.
pub fn Turn.time(self) -> Duration {
  round_length * @round + round_length * (@mirror + 1) / @turn_count
}

// A mirror that has joined during a round has its first turn in the next.
pub fn Turn.advance(edit self, mirror_count: Size) {
  @mirror += 1
  if @mirror == @turn_count { self = Turn { round: @round + 1, turn_count: mirror_count } }
}
