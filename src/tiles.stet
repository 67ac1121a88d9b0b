// A tile's address, written as ZOOM/X/Y in the usual scheme for web maps: zoom level z is a square
// of 2^z by 2^z tiles.

// At this level a tile is under 4 cm wide, and a whole address still fits in 64 bits.
pub const max_zoom = 30

pub type Zoom = Int where 0 <= it <= max_zoom

pub data Tile { zoom: Zoom, x: Int, y: Int } where 0 <= x < 1 << zoom, 0 <= y < 1 << zoom

pub Tile is Ordered

pub Tile is Shown {
  fn text(self) -> Text { "{@zoom}/{@x}/{@y}" }
}

pub fn parse(text: Str) -> Tile? {
  [zoom_digits, x_digits, y_digits] = text.split('/').list() else return none
  zoom = try Zoom.of(try zoom_digits.parse_digits(10))
  x = try x_digits.parse_digits(10)
  y = try y_digits.parse_digits(10)
  if x >= 1 << zoom or y >= 1 << zoom { return none }
  Tile { zoom, x, y }
}

// Tiles are numbered from 0, by zoom level and then row by row.
pub fn Tile.number(self) -> Int { count_above(@zoom) + (@y << @zoom) + @x }

// Returns none if the map has no tile with this number.
pub fn numbered(number: Int) -> Tile? {
  for zoom in 0..=max_zoom {
    side = 1 << zoom
    if count_above(zoom) <= number < count_above(zoom) + side * side {
      position = number - count_above(zoom)
      return Tile { zoom, x: position % side, y: position / side }
    }
  }

  none
}

// The number of tiles in all of the levels above this one.
fn count_above(zoom: Zoom) -> Int { ((1 << (2 * zoom)) - 1) / 3 }
