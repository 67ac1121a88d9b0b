part of cluster

// A mirror with a new disk fills it from its peers before it serves.

pub fn Cluster.join(edit self, name: Text) {
  id = @roster.join()
  @names.push(name)
  @nodes.push(Node.new(@start_mirror(id, Map()), draw_clock(edit @clock_rng, @setup.skew)))
  @begin_filling(id)
}

// Call this when a mirror joins, starts again after a wipe, or is restored.
fn Cluster.begin_filling(edit self, id: MirrorId) {
  @nodes[id].begin_filling(@roster.edition, @now)
  @referee.begin_filling(@log, id)
}

fn Cluster.end_filling(edit self, id: MirrorId) {
  @referee.end_filling(@log, @nodes[id].mirror())
  @time_filling(id)
  @nodes[id].begin_serving()
}

// Call this just before any filling ends, or is cut short.
fn Cluster.time_filling(edit self, id: MirrorId) {
  if @nodes[id].filling_since() is some(start) {
    @longest_filling = max(@longest_filling, @now - start)
  }
}
