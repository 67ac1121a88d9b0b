part of cluster

// What readers and publishers ask of a serving mirror.

// Returns what a reader gets.
pub fn Cluster.look_up(self, id: MirrorId, tile: Tile) -> Content? {
  @refuse_unless(id, :serving)
  @nodes[id].mirror().look_up(tile)
}

pub fn Cluster.publish(edit self, id: MirrorId, tile: Tile, image: Image) {
  @write(id, tile, :image(image))
}

pub fn Cluster.withdraw(edit self, id: MirrorId, tile: Tile) { @write(id, tile, :marker) }

fn Cluster.write(edit self, id: MirrorId, tile: Tile, take content: Content) {
  @refuse_unless(id, :serving)
  now = @clock(id)
  edit mirror = @nodes[id].mirror()
  leaf = digests.leaf_of(tile, mirror.policy.depth)
  overwrote = write_log.held_of(mirror.buckets, leaf, tile)
  stamp = match content {
    :image(image) => mirror.publish(tile, image, now)
    :marker => mirror.withdraw(tile, now) else fail Refusal.nothing_to_withdraw
  }

  version = Version { tile, content, written_at: now, written_by: id }
  referee.inspect_stamp(@log, leaf, stamp, version)
  @log.record(leaf, stamp, version, overwrote)
  @inspect(id, leaf)
}
