# Notes

## Open questions
- **Does one engineer's "unusable" cancel another's earlier verdict?** Here it doesn't. From then on
  nobody can call the build good or bad, but a verdict that was already given stands, since its
  engineer ran the build. A hunt whose range ends at such a build lists it under `doubtful`, and its
  engineer can take the verdict back, or open another hunt if it's one that they started with.
- **How is "widens the gaps least" measured?** Here it's the width of the gap that a removal leaves
  between usable builds of one platform. Measuring how much a gap grows would always pick the build
  before the newest, and so leave one ever wider gap in recent history.
- **Should a forgotten hunt expire?** Here it never does, so it can keep the archive full until its
  engineer or a maintainer closes it.
- **Is every number a change?** Here changes are numbered consecutively, on one line of history.

## Rules that must always hold
1. A build inside an open hunt's remaining range, including its two ends, is never removed or replaced.
2. An unusable build never counts as good or bad, and is never suggested.
3. The answer lists every change that could be responsible, including those with no stored build.
4. Builds are thinned only to make room for an upload that is then stored, and those whose absence
   widens the gaps least go first.
5. Nobody else can change my hunt's verdicts, and a closed hunt never changes.
6. Only maintainers add or remove builds, and I download exactly what they uploaded.

## Other rules
- A platform's name is 1 to 64 lower-case letters, digits, hyphens or underscores, and a change's
  number has at most 15 digits.
- A build can't be empty, or larger than 16 GiB or the capacity. Uploading the same bytes again gets
  200, and different ones get 409 until a maintainer deletes the build.
- A hunt is on one platform, which must have a build. Its two ends needn't be stored, but the bad one
  can't be newer than every build in the archive.
- The suggestion is the usable build farthest from every change that the hunt has tried. A tie goes
  to the one nearer the middle of the range, and then to the older.
- A hunt stays open once it has an answer, and suggests again if a usable build appears in its range.
- A first verdict on a change needs a stored build strictly between the two that the hunt was opened
  with. One that would put a good change after a bad one is refused.
- Correcting or taking back a verdict may widen the range to changes whose builds have been thinned.
- A build is unusable for the whole team, on that platform, until every hunt that reported it takes
  that back or a maintainer clears it. That outlasts deleting the build and uploading it again.
- Thinning takes unusable builds first, and they don't count as the edge of a gap. A tie goes to the
  older change, and then by the platform's name. A build's size doesn't affect the order.
- Thinning keeps each platform's oldest and newest usable builds.
- If thinning can't make enough room, the upload gets 507 `archive_full` and nothing is removed.
- Only `CAPACITY` starts thinning, and a lower one takes effect at the next upload. If the disk
  itself fills first, or the archive has a million builds, an upload gets 507.
- After a very large thinning, an upload waits until the files are deleted, and gets 503 if that takes
  over 20 seconds.
- An engineer may have 100 open hunts and 100,000 in all, each with up to 10,000 reports and a title
  of up to 500 bytes.
