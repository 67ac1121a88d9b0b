// What stops a run when a check finds that a mirror has broken a rule.
import ./digests { Branch }
import ./stamps { MirrorId }
import ./tiles { Tile }

pub table Offense  | description: Str {
  came_back        | "holds a version that it knew to be withdrawn, replaced or purged"
  lost             | "lacks an image that nobody withdrew or replaced"
  forged           | "holds a version that nobody wrote"
  stamp_reused     | "used a stamp twice"
  stale            | "still holds a withdrawn or replaced image"
  marker_kept      | "still holds a marker"
  needless_descent | "descended where no fingerprints disagreed"
  needless_version | "sent a version that its peer had said it knew of"
  served_early     | "began to serve before it had heard of an earlier write"
  left_early       | "left before a staying member had heard all that it had"
  forgot           | "hasn't heard of a withdrawal that its backup had"
  written_off      | "knows of a write that was listed as lost"
  uncalled_for     | "sent a reply that the message didn't call for"
}

pub type Place = tile(Tile) | branch(Branch)

pub Place is Shown {
  fn text(self) -> Text {
    match self {
      :tile(tile) => "tile {tile}"
      :branch(branch) => "branch {branch}"
    }
  }
}

pub data Violation { mirror: MirrorId, place: Place, offense: Offense }
