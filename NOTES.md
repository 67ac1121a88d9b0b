# Notes

## Open questions about the spec
None.

## Rules that must always hold
1. **A withdrawn tile never comes back.** Once a mirror has heard that an image was withdrawn or
   replaced, it never holds that image again, however old the copy or the message that offers it,
   and whether or not the marker still exists. Only a wipe makes it forget, and then rule 6 applies.
2. **No write is lost, except those that a wipe lists,** which are the ones that no other member had
   heard of. Otherwise an image only goes away if a publisher replaced or withdrew it, even if its
   mirror was away for longer than markers last. Retiring loses none, and a wiped mirror's new
   writes are never taken for old ones. A listed write stays lost, even if it's in a backup.
3. **Once the network settles, all members hold the same tiles,** and show the same image for each.
4. **Every deletion marker is purged in the end,** even while a mirror is away, and stays purged.
5. **Only differences travel.** Mirrors descend only where fingerprints disagree, and never reply
   with an image that the message said its sender knew of. However often a message is repeated, a
   mirror sends a peer each step of a repair at most once in a round.
6. **A joined, wiped or restored mirror serves nothing stale.** It never serves an image that was
   withdrawn or replaced, anywhere, before it began filling or before its latest restore, unless that
   write was listed as lost. Nor does it start serving with an earlier live tile missing.
7. **Filling and leaving end,** however steadily others write, if the mirror can reach those that it
   needs. A restart ends neither. At least two mirrors always stay.
8. **A restored mirror doesn't ask its peers for an image that the backup gave it.**
9. **A restore changes no other mirror's disk,** and leaves the backup as it was. Taking a backup has
   no effect on anything but a later restore.
10. **A restored mirror has heard of every withdrawal that its backup had heard of,** except those
    listed as lost.

## Other rules that a user would notice
- A withdrawal covers only the images that its mirror had heard of. Any other is kept, even if it's
  older or has the same bytes. A withdrawal at a mirror with no image of the tile is refused.
- A mirror that returns with its disk, or is cut off, may serve and pass on an old copy until it
  hears of the withdrawal. A restored mirror may pass one on too, while it's filling.
- A write that's only in a backup is still lost in a wipe. Once it has been restored, that mirror has
  heard of it, and passes it on like any other.
- A restore adds to what the mirror has heard, and leaves out writes that were listed as lost. "Tiles
  in the backup" still counts their images, since it describes the backup.
- If a lost write had replaced a marker, a restore keeps the withdrawal without it. The tile then
  reads as absent, not withdrawn, on each mirror that the restored one repairs.
- After every restore, a mirror has to catch up with each other member afresh. What it asked for
  before the restore may still arrive, but doesn't count toward that.
- A withdrawn address can be published again, before or after its marker is purged.
- If rival images have the same time by their authors' clocks, the one from the mirror named last is
  shown. Clocks differ by up to `--skew`, so of two written that close together, either may be.
- A marker's life is counted from when it was written, and a purge spreads by repair, so the mirror
  with the fastest clock purges it for everyone.
- Mirrors only count as agreeing when their markers match too, so a steady run of purges can stretch
  a storm's "seconds to agree" to about the life of a marker.
- A storm's "old copies dropped after their marker was gone" only counts purged markers, and not
  those that a new image replaced.
- A script's steps take no time, apart from `wait` and `settle`. A step that's refused, such as a
  write to a crashed mirror, stops the script. A storm counts refused writes and goes on.
- Repairs that take longer than a round overlap, so a mirror can be sent one image several times.
  Repeats add to that, since copies that arrive in different rounds are each answered.
- There's one split at a time: a new one replaces the last. Messages that were sent before a crash
  can still arrive, and those that reach a crashed mirror or a split are dropped.
- A gone mirror's messages are ignored, like those that a wiped one sent before. Both count as lost.
- A leaving mirror gives to everyone, but only takes new writes from other leaving mirrors.
- Catching up with a member still counts if it then crashes or is wiped. But if a member is wiped or
  goes before a filling mirror has caught up with it, that mirror checks them all again.
- A filling or crashed mirror counts toward the two that must stay, and a leaving mirror can hand
  over to a filling one. So for a time nobody may be serving.
- A filling mirror also waits for members that join after it. A leaving one needs an answer from a
  staying member, even if it has nothing to hand over. Both keep their progress through a crash.
- `settle` also lets a filling mirror catch up with those it can reach, even if others hold it up.
- A storm picks among the members of the moment, and names those that join in sequence, such as m6.
  Its "longest filling" is rounded up, and includes fillings that a wipe or a retirement cut short.
- Zoom levels run from 0 to 30, and no time in an option or a script may be over a year.
