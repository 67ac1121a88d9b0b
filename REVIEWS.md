# Reviews

## 2027-01-07, at 1d3d5f7 (after backups and restores)

**Tried.** About 51,000 random scripts with 277,000 restores, and 23,000 storms with joins, wipes and
retirements, under mixed options. None broke one of the referee's rules or panicked, and no script
ended with an image that it had listed as lost. By hand: restores twice, from itself, across a split
and after every disk was wiped; refusals and malformed steps; odd names and images, CR LF and a
byte-order mark; one tile rewritten 200,000 times; restores of up to 500,000 tiles; and long waits
and crashes partway through filling.

Below, `;` stands for a new line in a script, and MAP(N) for these lines:

    echo 'mirrors a b'; seq 0 $((N - 1)) | sed 's|.*|publish a 20/&/0 r|'; echo settle

### Bugs

1. **Filling a large map at `--depth 5` can take minutes, where seconds would do.** Each of these
   should take about as long as the script beside it, which moves the same tiles. It varies with
   the seed, and these use the default.

   | `play --depth 5` | Took | For comparison |
   |-|-|-|
   | MAP(400000); `join c; wait 1m` | stopped after 300 s | 21 s without the `wait` |
   | MAP(100000); `join c; wait 3s; crash a; crash b; wait 1s` | 124 s | 7 s without the last three steps |
   | MAP(100000); `join c; crash a; crash b; wait 1d` | 382 s | 7 s with `wait 1s` |

   A day of quiet time takes well under a second. In the last two, `perf` showed nearly all of a
   sample in `referee.inspect_replies`.

2. **A restored mirror serves a withdrawn image from its backup.** NOTES.md says that a restored
   mirror may pass on an old copy "but doesn't serve it".

       mirrors a b; crash b; join c; settle; split a
       publish a 1/0/0 secret; backup a; withdraw a 1/0/0; wait 1h
       restore c from a; restart b; settle; show

   By that line, c shouldn't show `secret`, which was withdrawn an hour before the restore and by
   then was on no disk. The table shows `secret` at both b and c, and the run ends with "All rules
   held." Rule 6 and the ticket's "usual terms" allow this, since the withdrawal came after c began
   filling, so it may be that line of NOTES.md that's wrong.

3. **Quiet time is over 15 times slower if a mirror was cut short while filling.** With the default
   options, MAP(10000); `join c; wait 3s; crash a; crash b; wait 365d` took 341 s. Only one mirror
   runs in that year, and nothing changes, so it should take about 20 s, as README.md says and as it
   does with `wait 0s` in place of `wait 3s`. The cost grows with the wait: `7d` takes 6 s. At
   `--depth 5`, with `wait 5s`, just `7d` took 143 s.

### For the owner to decide
README.md or NOTES.md allows each of these, but they could hurt a user.

- **A restore can leave out a withdrawal that wasn't lost, and the image then returns for good.**

      mirrors a b c; publish a 1/0/0 secret; settle; crash c; withdraw a 1/0/0; settle
      publish a 1/0/0 new; backup a; wipe a; restore a from a; wipe b; restart c; settle

  The backup had heard of the withdrawal, and was restored while b still knew of it. Yet `wipe b`
  lists the withdrawal as lost, and all three end with `secret`. It stays withdrawn without
  `publish a 1/0/0 new`, or with a `wait 1m` before that, so the result depends on whether the
  marker had been purged. Should a restore keep the withdrawal?
- **A backup is no help once every disk is gone** (the first open question in NOTES.md).
  `mirrors a b; publish a 1/0/0 x; settle; backup a; wipe a; wipe b; restore a from a` prints
  "tiles in the backup: 1", restores nothing, and ends with an empty map. With the restore before
  `wipe b`, the tile survives. Should a restore bring such writes back, or say what it left out?
- **A restore can put a withdrawn image on a serving mirror that never had it.**
  `mirrors a b; split a; publish a 1/0/0 secret; backup a; withdraw a 1/0/0; wait 1h; join c;
  restore c from a; settle; show` has b serving `secret` until the split heals, though no disk held
  it before the restore. Should a filling mirror pass on what it only has from a backup?
- **A withdrawal misses an earlier copy that its mirror hadn't heard of.**
  `mirrors a b; publish a 1/0/0 x; publish b 1/0/0 x; withdraw a 1/0/0` ends with `x` on both.

## 2027-01-07, at 689c1c1 (a second look, at the same code)

**Tried.** What the review above left out. None of it lost a write unlisted, gave a wrong tile or
panicked.
- About 93,000 random scripts against a separate model, since the referee reads the mirrors' own
  vectors. Every `show`, list of lost writes and count of a backup's tiles matched. These scripts
  used `settle` and no `wait`, at depths 0 to 15, with `--skew 0s`.
- About 35,000 short storms with up to 101 mirrors at the start, and little or no slack in the time
  allowed to settle.
- 358 scripts in which three mirrors leave and two fill under steady writes (rule 7), and 300 traces
  with every message repeated, counting the steps sent in each round (rule 5).
- The ends of the options' ranges, such as all messages lost, repeated or late, a year of skew, 500
  mirrors and 1,000 wipes. Bad options, a full or closed output, and a folder as the script.
- Scripts with 1,000 or more settles, wipes or retirements, and with 365 restarts or backups.

The code hasn't changed, so the three bugs above are still open. `;` and MAP(N) are as above, and
these runs use the default options.

### Bugs
All three end with the right answer, but take minutes where seconds would do.

1. **Each `settle` on a large map is slow, however little has changed.** This settles after each of
   10,000 updates:

       MAP(100000); seq 0 9999 | sed 's|.*|publish a 20/&/0 s\nsettle|'

   It took 307 s. With `wait 1s` in place of each of those settles, it moves the same tiles in 2 s,
   so it should take seconds. Building a map that way is slow too: with `mirrors a b c`, 40,000 new
   tiles with a `settle` after each were stopped after 120 s, against 3 s with `wait 1s`.

2. **Quiet time is over 25 times slower if a leaving mirror is cut off partway.** This is like bug 3
   above, but no mirror is filling, so try both after a fix.

       echo 'mirrors a b c'; seq 0 9999 | sed 's|.*|publish a 20/&/0 r|'
       retire a; wait 3s; split a; wait 90d

   It took 108 s. Nothing changes in those 90 days, so it should take about 4 s, as it does with
   `wait 0s` in place of `wait 3s`.

3. **Mirrors that are gone still slow down quiet time.** Begin with `mirrors m0 m1`, and replace a
   mirror 300 times, as in `join m2; retire m0; settle; join m3; retire m1; settle`. That takes 0.1 s,
   and leaves two members and an empty map. A `wait 365d` then took 129 s. It should take about 8 s,
   as it does for two mirrors that never had others.

### For the owner to decide
The first three are allowed by README.md or NOTES.md, but could hurt a user.

- **A withdrawn image can reach a mirror that never had it, with no restore.**

      mirrors a b c; crash b; publish a 1/0/0 secret; settle; crash c; withdraw a 1/0/0; wait 1h
      crash a; restart b; restart c; settle; show

  Both b and c serve `secret` until a returns. SPEC.md says that it "must never reappear, even when a
  mirror comes back with an old copy". Should a mirror that returns catch up before it serves?
- **A correction can lose to the image that it corrects.** With `--seed 2`,
  `mirrors a b; split a; publish b 1/0/0 typo; wait 2s; publish a 1/0/0 fixed` ends with `typo` on
  both, since their clocks differ. Nothing says that `fixed` is hidden. Should `show` mark rivals?
- **A withdrawal can end by showing an older image.** This is a sharper case of the last point in the
  review above. Every mirror ends with `old`, though the tile was later published and withdrawn:

      mirrors a b c; split a; publish a 1/0/0 old; wait 1h; publish b 1/0/0 new; wait 1h
      withdraw b 1/0/0

- **A storm's report gives the wrong reasons for some refusals.**
  `storm --crashes 0 --splits 0 --withdrawals 0 --joins 3 --wipes 3` counts 57 "writes refused
  (mirror down, or nothing to withdraw)", though neither can happen there. Those mirrors were
  filling. Should the label say so?
