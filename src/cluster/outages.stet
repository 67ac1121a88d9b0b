part of cluster

// Crashes and splits, which keep a mirror away for a while but take nothing from its disk.

pub fn Cluster.crash(edit self, id: MirrorId) {
  if not @nodes[id].is_running() { fail refusal_when(@status(id)) }
  @nodes[id].crash()
}

pub fn Cluster.restart(edit self, id: MirrorId) {
  @refuse_if_gone(id)
  if @nodes[id].is_running() { fail Refusal.already_running }
  @nodes[id].restart(@start_mirror(id, @nodes[id].disk()))
  @agreements.forget(id)
}

// Cuts these mirrors off from the rest, in place of any earlier split.
pub fn Cluster.split(edit self, ids: [MirrorId]) {
  for id in ids { @refuse_if_gone(id) }
  @network.cut_off = Set.of(ids)
}

pub fn Cluster.heal(edit self) { @network.cut_off.clear() }
