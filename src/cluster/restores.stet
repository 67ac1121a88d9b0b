part of cluster

// Backups, and restoring one to a filling mirror.

pub fn Cluster.back_up(edit self, id: MirrorId) {
  @refuse_if_gone(id)
  @backups[id] = Backup.of(@nodes[id].disk())
}

// Adds the source's latest backup to a filling mirror's disk, and begins its survey again. Returns
// how many tiles the backup has.
pub fn Cluster.restore(edit self, id: MirrorId, source: MirrorId) -> Int {
  @refuse_unless(id, :filling)
  if not @backups.has(source) { fail Refusal.no_backup }
  for leaf in @backups[source].patches.keys() { @restore_leaf(id, source, leaf) }

  // The backup may have images that a peer has withdrawn since this mirror caught up with it.
  @roster.note_restore()
  @begin_filling(id)
  @backups[source].tile_count()
}

fn Cluster.restore_leaf(edit self, id: MirrorId, source: MirrorId, leaf: Branch) {
  patch = @backups[source].patches[leaf]
  sound = patch.without(@log.ledger(leaf).lineage().left_out(patch.seen))
  edit mirror = @nodes[id].mirror()
  _ = mirror.receive(:finish(leaf, sound)) catch _ { panic("a backup suits any mirror") }
  referee.inspect_restore(@log, mirror, leaf, patch.seen)
  @inspect(id, leaf)
}
