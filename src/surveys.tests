import random
import ./helpers { airport, at, harbor, image, new_mirror, numbered }

const trio = Roster.new(3)

// Runs a round's polls of one peer on a perfect network, and returns all of the messages. `meddle`
// gets the peer before each of its turns.
fn Survey.talk(
  edit self,
  edit mirror: Mirror,
  edit peer: Mirror,
  meddle: fn(edit Mirror),
) -> List<Message> {
  var all = List<Message>()
  var outgoing = @polls(peer.id, trio).filter(((to, _)) => to == peer.id).map(((_, poll)) => poll)
  while not outgoing.is_empty() {
    meddle(edit peer)
    var incoming = List<Message>()
    for message in outgoing { incoming.append(peer.receive(message)) }
    all.append(replace(edit outgoing, []))
    for message in incoming {
      outgoing.append(@receive(edit mirror, trio, peer.id, @since, message))
    }

    all.append(incoming)
  }

  all
}

test "to check a peer that has the same takes one fingerprint, and each peer has to be checked" {
  var survey = Survey.to_fill(0), mirror = new_mirror(0)
  for id in 1..3 {
    expect not survey.is_over(0, trio)
    var peer = new_mirror(id)
    expect survey.talk(edit mirror, edit peer, _ => {})
      == [Message.poll([digests.root]), :tell([peer.digest(digests.root)])]
  }

  expect survey.is_over(0, trio) and survey.polls(1, trio).is_empty()
}

test "one difference costs one path, even if its marker was purged" {
  depth = each(0, 1, 2, 15)
  var survey = Survey.to_fill(0), mirror = new_mirror(0, depth), peer = new_mirror(1, depth)
  _ = peer.publish(harbor, "docks".bytes, at(0))
  _ = Survey.to_fill(0).talk(edit mirror, edit peer, _ => {})
  expect mirror.look_up(harbor) == image("docks")

  _ = peer.withdraw(harbor, at(0))
  _ = peer.purge(at(30))
  messages = survey.talk(edit mirror, edit peer, _ => {})
  expect messages.count(message => message is :poll(_)) == 1 + depth
  expect messages.count(message => message is :ask(_, _)) == 1
  expect survey.is_done_with(1) and mirror.look_up(harbor) is none
}

test "a mirror catches up with a peer that writes between every two messages" {
  depth = each(0, 1, 3)
  var survey = Survey.to_fill(0), mirror = new_mirror(0, depth), peer = new_mirror(1, depth)
  _ = peer.publish(harbor, "docks".bytes, at(0))
  _ = survey.talk(edit mirror, edit peer, (edit busy) => {
    _ = busy.publish(airport, "runway".bytes, at(1))
  })

  expect survey.is_done_with(1) and mirror.look_up(harbor) == image("docks")
}

test "a leaf that differs stays open until its patch arrives" {
  var survey = Survey.to_fill(0), mirror = new_mirror(0, depth: 0), peer = new_mirror(1, depth: 0)
  _ = peer.publish(harbor, "docks".bytes, at(0))
  _ = survey.polls(1, trio)
  [ask] = survey.receive(edit mirror, trio, 1, 0, :tell([peer.digest(digests.root)]))
    else panic("it asks")
  expect not survey.is_done_with(1)

  _ = survey.receive(edit mirror, trio, 1, 0, peer.receive(ask)[0])
  expect survey.is_done_with(1)
}

test "losing a peer that wasn't done with undoes the survey, and late answers don't redo it" {
  var survey = Survey.to_fill(0)
  var mirror = new_mirror(0)
  var peer = new_mirror(1)
  var other = new_mirror(2)
  _ = survey.talk(edit mirror, edit peer, _ => {})
  _ = survey.talk(edit mirror, edit other, _ => {})
  survey.note_loss(2, 5)
  expect survey.is_done_with(1)
  survey.note_loss(3, 6)
  expect not survey.is_done_with(1)

  _ = survey.polls(1, trio)
  for sent_under in [5, 6] {
    _ = survey.receive(edit mirror, trio, 1, sent_under, :tell([peer.digest(digests.root)]))
    expect survey.is_done_with(1) == (sent_under == 6)
  }
}

test "a leaving mirror hands over to a peer that keeps writing, and takes nothing from it" {
  depth = each(0, 1, 3)
  var survey = Survey.to_hand_over(0), mirror = new_mirror(0, depth), peer = new_mirror(1, depth)
  _ = mirror.publish(harbor, "docks".bytes, at(0))

  // The first round gives it the tile, and the second shows that it has it.
  for _ in 0..2 {
    expect not survey.is_over(0, trio)
    _ = survey.talk(edit mirror, edit peer, (edit busy) => {
      _ = busy.publish(airport, "runway".bytes, at(1))
    })
  }

  expect survey.is_over(0, trio)
  expect peer.look_up(harbor) == image("docks") and mirror.look_up(airport) is none
}

test "a handover is undone if the peer is wiped or retires, or a leaving one brings more" {
  var survey = Survey.to_hand_over(0), mirror = new_mirror(0), peer = new_mirror(1)
  _ = survey.talk(edit mirror, edit peer, _ => {})
  var roster = Roster.new(4)
  expect survey.is_over(0, roster)

  match each(0..3) {
    0 => survey.note_loss(1, 5)
    1 => expect roster.retire(1)
    else => {
      expect roster.retire(2)
      var other = new_mirror(2)
      _ = other.publish(harbor, "docks".bytes, at(0))
      offer = other.receive(mirror.descend(mirror.leaf_of(harbor)))[0]
      _ = survey.receive(edit mirror, roster, 2, 0, offer)
      expect mirror.look_up(harbor) == image("docks")
    }
  }

  expect not survey.is_over(0, roster)
}

test "wherever a survey is cut off, waiting is as cheap as at its start, and it ends afterward" (
  seed: u32,
  is_filling: Bool,
) {
  set_time_limit(120s)
  var rng = random.new(seed)
  depth = rng.below(5)
  var survey = if is_filling { Survey.to_fill(0) } else { Survey.to_hand_over(0) }
  var mirror = new_mirror(0, depth), peer = new_mirror(1, depth)
  for number in 0..rng.below(100) {
    edit writer = if rng.chance(0.5) { mirror } else { peer }
    _ = writer.publish(numbered(number), "roads".bytes, at(0))
  }

  // It gets some way down the tree, and then the peer falls silent.
  var outgoing = survey.polls(1, trio).map(((_, poll)) => poll)
  for _ in 0..rng.below(depth + 2) {
    outgoing = outgoing
      .flat_map(message => peer.receive(message))
      .flat_map(answer => survey.receive(edit mirror, trio, 1, 0, answer))
  }

  for _ in 0..60 { _ = survey.polls(1, trio) }
  for _ in 0..60 { expect survey.polls(1, trio) is [] | [(1, :poll([_]))] }

  // A round shows that the peer is back, one repairs, and one shows that a handover arrived.
  for _ in 0..3 {
    _ = survey.talk(edit mirror, edit peer, _ => {})
  }

  expect survey.is_done_with(1)
}
