// Short ways to write the values that many tests need.
import ./buckets { Content, Version }
import ./tiles { Tile }

pub const harbor = Tile { zoom: 3, x: 4, y: 2 }
pub const airport = Tile { zoom: 3, x: 5, y: 2 }

pub fn at(seconds: Int) -> Moment { Moment.from_seconds(seconds) }

pub fn image(text: Str) -> Content { :image(copy text.bytes) }

pub fn version(tile: Tile, content: Content, seconds: Int = 0) -> Version {
  Version { tile, content, written_at: at(seconds), written_by: 0 }
}
