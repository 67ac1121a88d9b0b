// Compares the mirrors with a model that has no version vectors and never forgets a write.
import random
import ./backups { Backup }
import ./buckets { Content }
import ./digests
import ./helpers { at, image }
import ./mirrors { Message, Mirror, Policy }
import ./tiles { Tile }

const mirror_count = 3
const marker_life = 20

// A write is known by its position in the history. It overrides every earlier write to its tile
// that its mirror had heard of.
data Write { tile: Tile, content: Content, time: Int, author: Int, overrides: Set<Int> }

data Knowledge { heard: Set<Int> = Set(), purged: Set<Int> = Set() }

fn Knowledge.shown(self, history: [Write], tile: Tile) -> Content? {
  heard = @heard.keys().filter(id => history[id].tile == tile)
  standing = heard
    .filter(id => not @purged.has(id) and not heard.any(other => history[other].overrides.has(id)))
    .map(id => history[id])
  images = standing.filter(write => write.content != :marker)
  if images.max_by(write => (write.time, write.author)) is some(latest) { return latest.content }
  if standing.is_empty() { none } else { :marker }
}

// A message, with all that its sender knew when it was sent.
data Letter { from: Int, to: Int, message: Message, knowledge: Knowledge }

// A patch passes on all that its sender knew about the tiles of one leaf.
fn Knowledge.learn(edit self, letter: Letter, history: [Write], depth: digests.Depth) {
  leaf = match letter.message {
    :offer(patched, _) | :finish(patched, _) => patched
    :compare(_) | :ask(_, _) | :poll(_) | :tell(_) => return
  }

  for id in letter.knowledge.heard {
    if digests.leaf_of(history[id].tile, depth) != leaf { continue }
    @heard.add(id)
    if letter.knowledge.purged.has(id) { @purged.add(id) }
  }
}

test "mirrors show what the model does, in any order of writes, purges, restarts and messages" (
  seed: u64,
) {
  set_time_limit(120s)
  var rng = random.new(seed)
  policy = Policy { depth: rng.below(2), marker_life: marker_life * 1s }
  pool = [Tile { zoom: 0, x: 0, y: 0 }, Tile { zoom: 1, x: 0, y: 1 }, Tile { zoom: 9, x: 7, y: 7 }]
  var real = List.filled_by(mirror_count, id => Mirror.start(id, id, policy, Map()))
  var model = List.filled(mirror_count, Knowledge {})
  var history = List<Write>(), network = List<Letter>()
  var backup = Backup.of(Map()), backed_up = Knowledge {}

  for step in 0..170 {
    var id = rng.below(mirror_count)
    tile = pool[rng.below(pool.size)]
    now = step / 4 + rng.below(10)  // Clocks jump both ways, and often tie.
    overrides = model[id].heard.filter(earlier => history[earlier].tile == tile)
    match rng.below(18) {
      0 | 1 => {
        _ = real[id].publish(tile, "image {step}".bytes, at(now))
        model[id].heard.add(history.size)
        history.push(Write {
          tile,
          content: image("image {step}"),
          time: now,
          author: id,
          overrides,
        })
      }
      2 => {
        has_image = model[id].shown(history, tile) is some(:image(_))
        expect (real[id].withdraw(tile, at(now)) is not none) == has_image
        if has_image {
          model[id].heard.add(history.size)
          history.push(Write { tile, content: :marker, time: now, author: id, overrides })
        }
      }
      3 => {
        later = now + rng.below(marker_life)
        _ = real[id].purge(at(later))
        due = model[id].heard.filter(write => {
          history[write].content == :marker and later - history[write].time >= marker_life
        })

        model[id].purged.add_all(due)
      }
      4 => real[id] = Mirror.start(id, id, policy, real[id].buckets)
      5 | 6 => {
        to = (id + 1 + rng.below(mirror_count - 1)) % mirror_count
        network.push(Letter {
          from: id,
          to,
          message: real[id].begin_repair(),
          knowledge: model[id],
        })
      }
      7 => {
        backup = Backup.of(real[id].buckets)
        backed_up = model[id]
      }
      // A restore adds all that was known at the backup.
      8 => {
        for leaf, patch in backup.patches { _ = real[id].receive(:finish(leaf, patch)) }
        model[id].heard.add_all(backed_up.heard)
        model[id].purged.add_all(backed_up.purged)
      }
      else => {
        if network.is_empty() { continue }

        // Mostly the newest message, so that repairs get somewhere. Any may be delivered again.
        position = if rng.chance(0.7) { network.size - 1 } else { rng.below(network.size) }
        letter = if rng.chance(0.6) { network.remove(position) } else { network[position] }
        id = letter.to
        model[id].learn(letter, history, policy.depth)
        for message in real[id].receive(letter.message) {
          network.push(Letter { from: id, to: letter.from, message, knowledge: model[id] })
        }
      }
    }

    for shown in pool {
      expect real[id].look_up(shown) == model[id].shown(history, shown)
    }
  }
}
