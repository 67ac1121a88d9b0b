// Plays a script on a cluster, and prints each step.
import unicode
import ./buckets { Content, Version }
import ./cluster { Cluster, Refusal }
import ./scripts { Script, Step }
import ./tiles { Tile }

// A step was refused, or an expectation wasn't met.
pub data StepFailed { line_number: Int, reason: Text }

type Unexpected { reason: Text }

pub fn play(edit cluster: Cluster, script: Script) {
  written = tiles_in(script)
  for line in script.lines {
    cluster.announce(line.text)
    take_step(edit cluster, line.step, written) catch e {
      reason: Text = match e {
        Refusal(refusal) => refusal.description
        Unexpected(unexpected) => unexpected.reason
        else => fail e
      }

      fail StepFailed { line_number: line.number, reason }
    }
  }

  cluster.announce("the end: every mirror returns, the network settles and all markers expire")
  _ = cluster.finish()
  show(cluster, written)
  Console.print("All rules held.")
}

fn take_step(edit cluster: Cluster, step: Step, written: [Tile]) {
  match step {
    :publish(id, tile, image) => cluster.publish(id, tile, image)
    :withdraw(id, tile) => cluster.withdraw(id, tile)
    :crash(id) => cluster.crash(id)
    :restart(id) => cluster.restart(id)
    :join(name) => cluster.join(name)
    :wipe(id) => for write in cluster.wipe(id) { print_row("lost: {describe_write(write)}") }
    :retire(id) => cluster.retire(id)
    :back_up(id) => cluster.back_up(id)
    :restore(id, source) => print_row("tiles in the backup: {cluster.restore(id, source)}")
    :split(ids) => cluster.split(ids)
    :heal => cluster.heal()
    :wait(span) => cluster.run_for(span)
    :settle => _ = cluster.settle()
    :show => show(cluster, written)
    :check(id, tile, expected) => {
      found = cluster.look_up(id, tile)
      if found != expected { fail Unexpected { reason: "found {describe(found)}" } }
    }
    :check_status(id, expected) => {
      found = cluster.status(id)
      if found != expected { fail Unexpected { reason: "the mirror is {found.name}" } }
    }
  }
}

fn tiles_in(script: Script) -> List<Tile> {
  published =
    script.lines.filter_map(line => if line.step is :publish(_, tile, _) { tile } else { none })
  Set.of(published).keys().sorted()
}

// Prints a table of what a reader would get for each tile from each mirror.
fn show(cluster: Cluster, written: [Tile]) {
  var rows: List<List<Text>> = [["tile"] + cluster.names]
  for tile in written {
    cells = List.filled_by(cluster.names.size, id => {
      describe(cluster.look_up(id, tile)) catch Refusal(_) { "({cluster.status(id).name})" }
    })

    rows.push(["{tile}"] + cells)
  }

  for line in unicode.format_table(rows, []).lines() { print_row(line) }
}

fn print_row(text: Str) { Console.print("            | {text}") }

fn describe_write(write: Version) -> Text {
  match write.content {
    :image(bytes) => "publish {write.tile} {bytes.utf8_lossy()}"
    :marker => "withdraw {write.tile}"
  }
}

fn describe(content: Content?) -> Text {
  match content {
    some(:image(bytes)) => bytes.utf8_lossy()
    some(:marker) => "(withdrawn)"
    none => "(absent)"
  }
}
