# Notes

## Open questions
- **Does one engineer's "unusable" cancel another's earlier verdict?** Here it doesn't. From then on
  nobody can call the build good or bad, but a verdict that was already given stands, since its
  engineer ran the build. A hunt whose range ends at such a build lists it under `doubtful`, and its
  engineer can take the verdict back, or open another hunt if it's one that they started with.
- **How is "widens the gaps least" measured?** Here it's the width of the gap that a removal leaves
  between usable builds of one platform. Measuring how much a gap grows would always pick the build
  before the newest, and so leave one ever wider gap in recent history.
- **Should a forgotten hunt expire?** Here it never does, so it can keep the archive full until its
  engineer or a maintainer closes it.
- **Is every number a change?** Here changes are numbered consecutively, on one line of history.

## Rules that must always hold
1. A build inside an open hunt's remaining range, including its two ends, is never removed or replaced.
2. An unusable build never counts as good or bad, and is never suggested.
3. The answer lists every change that could be responsible, including those with no stored build.
4. Builds are thinned only to make room for an upload that is then stored, and those whose absence
   widens the gaps least go first.
5. Nobody else can change my hunt's verdicts, and a closed hunt never changes.
6. Only maintainers add or remove builds, and I download exactly what they uploaded.
