part of cluster

// A mirror that retires hands over all that it has before it goes.

pub fn Cluster.retire(edit self, id: MirrorId) {
  @refuse_if_gone(id)
  if not @roster.is_staying(id) { fail Refusal.already_leaving }
  if not @roster.retire(id) { fail Refusal.too_few_would_stay }
  @time_filling(id)
  @nodes[id].begin_leaving(@roster.edition)
}

// Unlike a wipe, this loses no write, since the heir has heard of them all.
fn Cluster.end_leaving(edit self, id: MirrorId, heir: MirrorId) {
  // An heir that isn't staying can keep nothing, so it counts as having an empty disk.
  referee.inspect_handover(
    @nodes[id].mirror(),
    if @roster.is_staying(heir) { @nodes[heir].disk() } else { Saved() },
  )
  @remove(id)
}

fn Cluster.remove(edit self, id: MirrorId) {
  @roster.remove(id)
  @nodes[id].go()
  @note_loss(id)
}
