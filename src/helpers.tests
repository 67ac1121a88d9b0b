// Short ways to write the values that many tests need.
import ./buckets { Content, Version }
import ./digests { Depth }
import ./mirrors { Mirror, Policy }
import ./stamps { MirrorId }
import ./tiles { Tile }

pub const harbor = Tile { zoom: 3, x: 4, y: 2 }
pub const airport = Tile { zoom: 3, x: 5, y: 2 }

pub fn numbered(number: Int) -> Tile { tiles.numbered(number) else panic("it's on the map") }

pub fn at(seconds: Int) -> Moment { Moment.from_seconds(seconds) }

pub fn image(text: Str) -> Content { :image(copy text.bytes) }

pub fn version(tile: Tile, content: Content, seconds: Int = 0) -> Version {
  Version { tile, content, written_at: at(seconds), written_by: 0 }
}

pub fn new_mirror(id: MirrorId, depth: Depth = 2) -> Mirror {
  Mirror.start(id, id, Policy { depth, marker_life: 30s }, Map())
}

pub fn mirror_with_harbor() -> Mirror {
  var mirror = new_mirror(0, depth: 1)
  _ = mirror.publish(harbor, "docks".bytes, at(0))
  mirror
}
