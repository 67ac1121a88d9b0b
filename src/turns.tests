test "turns are spread evenly over a round, and a mirror that joins waits for the next round" {
  var turn = Turn.first(2)
  for (round, mirror, time) in [(0, 0, 500ms), (0, 1, 1s), (1, 0, 1250ms), (1, 1, 1500ms)] {
    expect turn.round == round and turn.mirror == mirror and turn.time() == time
    turn.advance(4)
  }
}
