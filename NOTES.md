# Notes

## Rules that must always hold
1. **A withdrawn tile never comes back.** Once a mirror has heard that an image was withdrawn or
   replaced, it never holds that image again, however old the copy or the message that offers it,
   and whether or not the marker still exists. Only a wipe makes it forget, and then rule 6 applies.
2. **No write is lost, except those that a wipe lists,** which are the ones that no other member had
   heard of, even if a backup has them. Otherwise an image only goes away if a publisher replaced or
   withdrew it, even if its mirror was away for longer than markers last. Retiring loses none, and a
   wiped mirror's new writes are never taken for old ones.
3. **Once the network settles, all members hold the same tiles,** and show the same image for each.
4. **Every deletion marker is purged in the end,** even while a mirror is away, and stays purged.
5. **Only differences travel.** Mirrors descend only where fingerprints disagree, and never reply
   with an image that the message said its sender knew of. However often a message is repeated, a
   mirror sends a peer each step of a repair at most once in a round.
6. **A joined, wiped or restored mirror serves nothing stale.** It never serves an image that was
   withdrawn or replaced, anywhere, before it began filling or before its latest restore, unless that
   write was listed as lost. Nor does it start serving with an earlier live tile missing.
7. **Filling and leaving end,** however steadily others write, if the mirror can reach those that it
   needs. Both keep their progress through a crash, and a restart ends neither. At least two mirrors
   always stay.
8. **A restore only adds to what one mirror has heard.** That mirror has then heard of every
   withdrawal that the backup had, except that a write which was listed as lost stays lost. It
   doesn't ask its peers for an image that the backup gave it. No other disk and no backup changes,
   and taking a backup has no effect on anything but a later restore.

## Other rules that a user would notice
**Writes and markers**
- A withdrawal covers only the images that its mirror had heard of. Any other is kept, even if it's
  older or has the same bytes.
- A withdrawn address can be published again, before or after its marker is purged.
- If rival images have the same time by their authors' clocks, the one from the mirror named last is
  shown. Clocks differ by up to `--skew`, so of two written that close together, either may be.
- A marker's life is counted from when it was written, and a purge spreads by repair, so the mirror
  with the fastest clock purges it for everyone.

**The network**
- Repairs that take longer than a round overlap, so a mirror can be sent one image several times.
  Repeats add to that, since copies that arrive in different rounds are each answered.
- There's one split at a time: a new one replaces the last.
- Messages that were sent before a crash can still arrive. A message is dropped, and counts as lost,
  if it reaches a crashed mirror or a split, or if its sender has since been wiped or gone.

**Filling and leaving**
- A filling mirror also waits for members that join after it. Catching up with a member still counts
  if that member then crashes or is wiped. But if one is wiped or goes before the filling mirror has
  caught up with it, the survey begins again with them all.
- `settle` also lets a filling mirror catch up with those it can reach, even if others hold it up.
- A leaving mirror gives to everyone, but only takes new writes from other leaving mirrors. It needs
  an answer from a staying member, even if it has nothing to hand over.
- A filling or crashed mirror counts toward the two that must stay, and a leaving mirror can hand
  over to a filling one. So for a time nobody may be serving.

**Restores**
- A restored mirror passes on what its backup gave it like any other write, even while it's filling,
  and even if that's an old copy. What it asked for before the restore may still arrive, but doesn't
  count toward catching up afresh.
- "Tiles in the backup" describes the backup, so it counts the images of lost writes too.
- If a lost write had replaced a marker, the tile reads as absent, not withdrawn, on each mirror that
  the restored one repairs.

**Storms**
- A storm picks among the members of the moment, and names those that join in sequence, such as m6.
  It counts a write that's refused, and goes on.
- Its "longest filling" is rounded up, and includes fillings that a wipe or a retirement cut short.
- Its "old copies dropped after their marker was gone" only counts purged markers, and not those that
  a new image replaced.
- Mirrors only count as agreeing when their markers match too, so a steady run of purges can stretch
  its "seconds to agree" to about the life of a marker.
