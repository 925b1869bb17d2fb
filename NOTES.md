# Notes

README.md explains the terms that are used here.

## Rules that must always hold

### Builds
1. Only maintainers add or remove builds. When an upload succeeds, I can download exactly those
   bytes, and a stored build's bytes never change.
2. A build inside an open hunt's remaining range, including its two ends, is never removed, also
   after that range has widened.
3. Builds are thinned only to make room for an upload that is then stored, and those whose absence
   widens the gaps least go first. Thinning stops as soon as the archive is within its capacity, and
   an upload gets `archive_full` only if no thinning could make enough.
4. Thinning never takes a platform's oldest or newest stored build, usable or not, counting the
   upload. Nor does it take a mended one that's waiting to be cleared.

### Hunts
5. The answer lists every change that fits the verdicts that count, including those with no stored
   build and those that are marked unbuildable.
6. Nobody else can change my hunt's reports, and a closed hunt's never change. Copying my hunt
   leaves it as it was, and no verdict in a hunt or its copy changes the other's reports.
7. A new verdict drops no other, except set-aside ones that it contradicts.
8. Copies of my hunt don't stop me seeing it, or CI listing and claiming.

### Unusable builds
9. An unusable build is never suggested and never counts as good or bad, so no answer rests on one.
   - A build is unusable for the whole team, on that platform, from when any hunt reports it so
     until every hunt that did takes that back, or a maintainer clears it while it has a stored
     file. That outlasts deleting the build and uploading it again.
   - It stays unusable for a hunt that itself reports it so, even once it's cleared.
   - A file that's replaced while it's reported stays unusable for good, and is never stored again
     for that platform and change if the report has its hash.

### Rebuilding
10. CI is asked only for builds that help. Once a listed change is uploaded, it's the suggestion of
    every hunt that was waiting for it.
11. My open hunt with rebuilding on has a suggestion or is on CI's list, unless no change is
    buildable for it.
12. No two claims on one platform's change run at once, even if workers ask together.

## Other rules

### Names and sizes
- A platform's name is 1 to 64 lower-case letters, digits, hyphens or underscores, and a change's
  number has at most 15 digits. Every number is a change, on one line of history.
- A name is one person, even if it's in both lists of tokens. Each token has the role of its list.
- A new build can't be empty, or larger than 16 GiB or the capacity. An upload gets 507 if the disk
  is full, or if it would leave over a million builds. Neither of those starts thinning.
- An engineer may have 100 open hunts and 100,000 in all, including closed ones and copies. Copying
  an unknown id gets 404 even at those limits.
- A hunt may have a title of 500 bytes, and 10,000 reports. At that many, a first verdict on a
  change is refused even if it would replace set-aside ones.

### Uploads and downloads
- Different bytes for a stored build get 409 `build_exists`. That comes before `broken_file`, which
  comes before `archive_full`.
- The same bytes get 200, even if the capacity is now below their size. They take the old file's
  place, whether or not that was damaged, and it's freed.
- An upload ignores `Idempotency-Key`. So a retry gets 200 with nothing `removed`, or 201 if the
  build has gone since.
- A download ignores a `Range` header, unless `If-Range` has its ETag. Uploading the same bytes
  again changes the ETag, so a download that's under way finishes, but one that's resumed starts
  over.

### Thinning
- A gap runs between two usable builds of a platform. Unusable builds go first, and then the one
  that leaves the narrowest gap. A tie goes to the older change, and then by the platform's name.
- A build's size doesn't affect the order, so a small one may go even though a larger one after it
  would have made room alone.
- A lower `CAPACITY` takes effect at the next upload.
- Other writes wait for a thinning, which takes most of a minute if a million builds go. One that
  takes longer gets `over_cpu` and removes nothing, so lower the capacity in steps. After a very
  large one, an upload waits until the files are deleted, and gets 503 if that takes over 20
  seconds.

### Hunts and verdicts
- A new hunt's platform must have a build. Its two ends needn't be stored, but must be usable, and
  the bad one can't be newer than every build in the archive. None of that is asked of a copy.
- The suggestion is the usable build farthest from every change that the hunt has tried, including
  those whose verdicts are set aside. A tie goes to the one nearer the middle of the range, and then
  to the older.
- A hunt stays open once it has an answer, and suggests again if a usable build appears in its
  range.
- A first verdict on a change needs a stored build. Taking one back doesn't, and nor does correcting
  one unless its file was replaced. So a range may widen to changes whose builds have gone.
- `good` and `bad` go strictly between the two changes that the hunt was opened with, and `unusable`
  may also go on those two. A verdict that would put a good change after a bad one is refused,
  unless all that it contradicts are set aside. Those then leave `reports` for good.
- A set-aside verdict stays in `reports`, and `doubtful` is in ascending order.
- `GET /hunts` leaves out each hunt's `suggestion`, `copied_from`, `rebuild` and `waiting_for`.

### Unusable builds and mending
- Clearing a change that isn't unusable gets 204, whether or not it has a build. A build whose file
  is lost or damaged on the disk still counts as stored, and can be cleared.
- After a build is cleared, a hunt that reported it keeps that report. It isn't suggested the build,
  and its answer still calls it `unusable`. Repeating the report makes it unusable for the team
  again.
- A hunt that tried a replaced file isn't suggested the new one. If it was opened with that file,
  that end is unusable for good.
- Correcting an `unusable` report on a replaced file to `good` or `bad` needs a stored build too.
  `unusable_build` comes before that `no_build`.
- If a report last came while no file was stored, or was saved without its file's hash, any upload
  counts as a different file, and keeps earlier verdicts set aside.
- A report that's repeated while no file is stored is still of the file that it was of, so that file
  is refused once it's replaced.
- An `unusable` report that an earlier release saved is taken to be on the replaced file, if its
  change has one, unless the hunt had judged the new file.
- A mended build is spared again if a report of its own file is taken back. It can keep the archive
  full, and a maintainer may still delete it.

### Copies
- A copy's verdicts, reports and ends are of the files that its original tried, so they count again
  on the same terms.
- Other writes wait for a copy, which takes up to half a second with 10,000 unusable reports.

### Rebuilding
- Rebuilding can be turned on or off only while the hunt is open.
- A hunt waits even if an end is unusable, and waiting doesn't withhold its answer.
- It waits for the buildable change that's farthest from the nearest one that isn't, counting the
  range's ends. Ties go as for suggestions. That follows every verdict, upload and mark at once.
- A claim ends when the server's clock reaches `claimed_until`, or its change is stored or marked,
  and in no other way. It has no owner, and never stands in the way of an upload.
- A claim that repeats an `Idempotency-Key` gets its first reply and claims nothing, so each poll
  needs a new key, or none.
- Any change with no stored build can be marked, on any platform. Marking it again replaces the
  reason. Unmarking it or storing its build ends the mark for good.
- A marked suspect is `unbuildable` in place of `missing`, even if it's also unusable, and only it
  has a `reason`. A hunt can still be opened with a marked change.
