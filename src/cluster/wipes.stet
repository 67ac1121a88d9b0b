part of cluster

// The loss of a disk, and of the writes that only it had heard of.

// Destroys a mirror's disk. Returns the writes that were lost, in the order that they were made.
pub fn Cluster.wipe(edit self, id: MirrorId) -> List<Version> {
  @refuse_if_gone(id)
  lost = @known_only_to(id)
  if @roster.is_staying(id) { @replace_disk(id) } else { @remove(id) }
  @referee.inspect_losses(@log, lost)
  @log.write_off(lost)
}

fn Cluster.replace_disk(edit self, id: MirrorId) {
  @time_filling(id)
  @roster.replace_disk(id)
  @note_loss(id)
  @nodes[id] = Node.new(@start_mirror(id, Map()), @nodes[id].clock_at_start)
  @begin_filling(id)
}

// Finds the writes that no other member has heard of. Only the simulator can tell, by reading every
// disk, and the mirrors never learn of it.
fn Cluster.known_only_to(self, id: MirrorId) -> Map<Branch, Set<Stamp>> {
  var found = Map<Branch, Set<Stamp>>()
  for leaf, bucket in @nodes[id].disk() {
    var elsewhere = Seen.new()
    for peer in @roster.members {
      if peer != id and @nodes[peer].disk().get(leaf) is some(theirs) {
        elsewhere.add_all(theirs.seen)
      }
    }

    stamps = bucket.seen.beyond(elsewhere)
    if not stamps.is_empty() { found[leaf] = Set.of(stamps) }
  }

  found
}

// The list of members is known at once, so this reaches the mirrors that are down too.
fn Cluster.note_loss(edit self, id: MirrorId) {
  @agreements.forget(id)
  @referee.forget(id)
  for edit node in @nodes {
    if edit node.survey() is some(survey) { survey.note_loss(id, @roster.edition) }
  }
}
