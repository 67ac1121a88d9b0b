expect parse("0/0/0") == Tile { zoom: 0, x: 0, y: 0 }
expect parse("3/7/2") == Tile { zoom: 3, x: 7, y: 2 }

test "an address that's malformed or off the map is refused" {
  expect parse(each("", "3/1", "3/1/1/1", "3/8/0", "3/0/8", "3/-1/0", "31/0/0", "a/0/0", "3//1"))
    is none
  expect parse("3/99999999999999999999/0") is none
}

test "an address reads back from its text and from its number" (tile: Tile) {
  expect parse("{tile}") == tile
  expect numbered(tile.number()) == tile
}

test "numbers run from the top of the map to its last corner" {
  expect numbered(-1) is none
  expect numbered(0) == parse("0/0/0")
  expect numbered(2) == parse("1/1/0")
  expect numbered(5) == parse("2/0/0")

  last = parse("30/1073741823/1073741823") else panic("it's on the map")
  expect numbered(last.number()) == last
  expect numbered(last.number() + 1) is none
}
