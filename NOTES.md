# Notes

## Open questions about the spec
- **What if a tile is updated at one mirror while it's withdrawn at another?** The spec says both
  that a withdrawn tile never reappears and that new tiles which nobody else has seen are kept. We
  take a withdrawal to cover the images that its mirror had heard of. An image that it hadn't heard
  of counts as new and is kept, so the address then shows that image. That's so even if it's older than
  the withdrawal, or has the same bytes as the withdrawn one, as when a publisher sent one image to
  two mirrors. Letting the withdrawal win would make the outcome depend on whether its marker had
  been purged.
- **May a mirror serve its old copy before it hears of the withdrawal?** We say yes. A mirror that
  returns or is cut off keeps serving, and can pass the copy to others that haven't heard either.
  So a mirror that never had the tile can begin to show it, long after its marker was purged. It
  goes at the first repair with a mirror that has heard. The alternative is for a mirror to stop
  serving until it has repaired with all of the others, which one absent mirror would hold up.
- **What if a tile is withdrawn at a mirror that it hasn't reached yet?** The spec lets publishers
  withdraw at any mirror. We refuse, and leave no marker, so the publisher has to try again later or
  elsewhere. To accept it, a withdrawal would have to cover images that its mirror hasn't heard of.
- **Can a crash damage a mirror's disk?** We assume not. A mirror returns with all that it had
  saved, however long ago that was. Restoring a mirror from an earlier backup isn't simulated, and
  would need it to rejoin under a new id, or it would use its stamps twice. Then a new tile can
  be taken for an old one, and never reach the other mirrors, while their fingerprints agree.
- **Can mirrors join or leave for good?** We assume not: the set is fixed for a run.

## Rules that must always hold
1. **A withdrawn tile never comes back.** Once a mirror has heard that an image was withdrawn or
   replaced, it never holds that image again, however old the copy or the message that offers it,
   and whether or not the marker still exists.
2. **No new tile is lost.** An image only goes away if a publisher replaced or withdrew it, even if
   its mirror was away for longer than markers last.
3. **Once the network settles, all mirrors hold the same tiles,** and show the same image for each.
4. **Every deletion marker is purged in the end,** even while a mirror is away, and stays purged.
5. **Only differences travel.** Mirrors descend only where fingerprints disagree, and never reply
   with an image that the message said its sender knew of. However often a message is repeated, a
   mirror sends a peer each step of a repair at most once in a round.

## Other rules that a user would notice
- A withdrawn address can be published again, before or after its marker is purged.
- If rival images have the same time by their authors' clocks, the one from the mirror named last is
  shown. Clocks differ by up to `--skew`, so of two written that close together, either may be.
- A marker's life is counted from when it was written, and a purge spreads by repair, so the mirror
  with the fastest clock purges it for everyone.
- Mirrors only count as agreeing when their markers match too, so a steady run of purges can stretch
  a storm's "seconds to agree" to about the life of a marker.
- A storm's "old copies dropped after their marker was gone" only counts purged markers, and not
  those that a new image replaced.
- A script's steps take no time, apart from `wait` and `settle`. A step that's refused, such as a
  write to a crashed mirror, stops the script. A storm counts refused writes and goes on.
- Repairs that take longer than a round overlap, so a mirror can be sent one image several times.
  Repeats add to that, since copies that arrive in different rounds are each answered.
- There's one split at a time: a new one replaces the last. Messages that were sent before a crash
  can still arrive, and those that reach a crashed mirror or a split are dropped.
- Zoom levels run from 0 to 30, and no time in an option or a script may be over a year.
