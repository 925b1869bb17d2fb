# Notes

## Open questions
- Should a file be refused if it had already gone when it was reported? The archive doesn't keep a
  removed file's hash, so such a report is of no known file, and those bytes get 201 even after
  another file has taken their place. Verdicts that were given on them stay set aside.

## Rules that must always hold
1. A build inside an open hunt's remaining range, including its two ends, is never removed,
   also after that range has widened.
2. An unusable build never counts as good or bad, whoever reported it and whenever, so no answer rests
   on one, even after another file has taken its place. Nor does an answer rest on a build that its
   own hunt reports unusable, even if that was cleared. An unusable build is never suggested.
3. The answer lists every change that fits the verdicts that count, including those with no stored
   build.
4. Builds are thinned only to make room for an upload that is then stored, and those whose absence
   widens the gaps least go first. Thinning stops as soon as the archive is within its capacity, and
   an upload gets `archive_full` only if no thinning could make enough.
5. Nobody else can change my hunt's reports, and a closed hunt's never change.
6. Only maintainers add or remove builds. When an upload succeeds, I can download exactly those
   bytes, and a stored build's bytes never change.
7. A build is unusable for the whole team, on that platform, from when a hunt reports it so until
   every hunt that did takes that back or a maintainer clears it while it has a stored file. That
   outlasts deleting the build and uploading it again.
8. A new verdict drops no other, except set-aside ones that it contradicts.
9. CI is asked only for builds that help. Once a listed change is uploaded, it's the suggestion of
   every hunt that was waiting for it.
10. My open hunt with rebuilding on has a suggestion or is on CI's list, unless no change is buildable
    for it. A mark never takes a suspect out of my answer.
11. No two claims on one platform's change run at once, even if workers ask together.
12. Copying my hunt leaves it as it was: mine, open or closed as before, and with the same reports.
13. Giving, correcting or taking back a verdict in a hunt or its copy never changes the other's
    reports.
14. Thinning never takes a platform's oldest or newest stored build, usable or not, counting the
    upload. Nor does it take a mended one that's waiting to be cleared.
15. A file that was replaced while reported unusable is never stored again for that platform and
    change, and no answer rests on it.
16. Copies of my hunt don't stop me seeing it, or CI listing and claiming.

## Other rules
- A platform's name is 1 to 64 lower-case letters, digits, hyphens or underscores, and a change's
  number has at most 15 digits. Every number is a change, on one line of history.
- A new build can't be empty, or larger than 16 GiB or the capacity. Different bytes for a stored
  one get 409 until a maintainer deletes it.
- The same bytes for a stored build get 200, even if the capacity is now below its size. They take
  the old file's place, whether or not that was damaged, and it's freed. No build is removed, and
  `uploaded_at`, the space in use, the verdicts and whether the build is unusable stay as they were.
- An upload ignores `Idempotency-Key`. So a retry gets 200 with nothing `removed`, or 201 if the build
  has gone since.
- A download ignores a `Range` header, unless `If-Range` has its ETag. Uploading the same bytes again
  changes the ETag, so a download that's under way finishes, but one that's resumed starts over.
- A name is one person, even if it's in both lists of tokens.
- A hunt is on one platform. Unless it's a copy, that platform must have a build, and the hunt's two
  ends needn't be stored, but must be usable, and the bad one can't be newer than every build in the
  archive.
- The suggestion is the usable build farthest from every change that the hunt has tried. A tie goes
  to the one nearer the middle of the range, and then to the older.
- A hunt stays open once it has an answer, and suggests again if a usable build appears in its range.
- Hunts don't expire, so a forgotten one can keep the archive full until its engineer or a maintainer
  closes it.
- A first verdict on a change needs a stored build. `good` and `bad` go strictly between the two
  changes that the hunt was opened with, and `unusable` may also go on those two. A verdict that
  would put a good change after a bad one is refused, unless all that it contradicts are set aside.
  Those then leave `reports` for good.
- In every hunt, open or closed, a good or bad verdict is set aside for as long as its build is
  unusable on that platform. It stays in `reports`, and its change still counts as tried. The range,
  the suggestion, the suspects and the protected builds follow from the other verdicts.
- If a different file is uploaded while a build is unusable, the verdicts given until then stay set
  aside, and a hunt that was opened with it keeps an unusable end. An open hunt isn't suggested the
  new file, but may repeat or correct its verdict while that's usable and stored. Any file counts as
  different if a report came when none was stored, or was saved without its file's hash.
- Correcting an `unusable` report on a replaced file to `good` or `bad` needs a stored build too, and
  `unusable_build` comes before that `no_build`. An `unusable` report that an earlier release saved
  is taken to be on the replaced file, if its change has one, unless the hunt had judged the new file.
- A report that's repeated while no file is stored is still of the file that it was of, so that file
  is refused once it's replaced. `broken_file` comes after `build_exists`, and before `archive_full`.
- `doubtful` lists, in ascending order, every change with a set-aside verdict, and any end of the
  remaining range that the hunt was opened with and that's unusable.
- Correcting, taking back or setting aside a verdict may widen the range to changes whose builds have
  been thinned.
- Clearing a change that isn't unusable gets 204, whether or not it has a build. A build whose file
  is lost or damaged on the disk still counts as stored, and can be cleared.
- After a maintainer clears a build, a hunt that reported it unusable keeps that report. It isn't
  suggested the build, and its answer still calls it `unusable`. If it was opened with that build, it
  keeps an unusable end until it takes the report back. Repeating the report makes the build unusable
  for the team again.
- Thinning takes the build that leaves the narrowest gap between usable builds of its platform.
- Thinning takes unusable builds first, and they don't count as the edge of a gap. A tie goes to the
  older change, and then by the platform's name. A build's size doesn't affect the order, so a
  small one may go even though a larger one after it would have made room alone.
- Thinning keeps each platform's oldest and newest usable builds, besides those of rule 14.
- A build is mended while it's unusable, a different file has taken its place, and no report of that
  file stands. So it's spared again if its own report is taken back. It isn't the edge of a gap, it
  can keep the archive full, and a maintainer may still delete it.
- If thinning can't make enough room, the upload gets 507 `archive_full` and nothing is removed.
- Only `CAPACITY` starts thinning, and a lower one takes effect at the next upload. If the disk
  itself fills first, an upload gets 507. So does one that would leave over a million builds.
- Other writes wait for a thinning, which takes most of a minute if a million builds go. One that
  takes longer gets `over_cpu` and removes nothing, so lower the capacity in steps. After a very large
  one, an upload waits until the files are deleted, and gets 503 if that takes over 20 seconds.
- An engineer may have 100 open hunts and 100,000 in all, including closed ones, each with up to
  10,000 reports and a title of up to 500 bytes. At that many reports, a first verdict on a change is
  refused even if it would replace set-aside ones.
- Anyone on the team may copy any hunt, whatever has become of its builds, even if an end is unusable.
  A copy counts toward the caller's limits on hunts, and an unknown id gets 404 even at those limits.
- A copy is the caller's, is open, and has the original's platform, title, `opened_with` and verdicts.
  `copied_from` is the id of the hunt that it was made from, and isn't shown in `GET /hunts`.
- A copy's verdicts and ends are of the files that the original tried. So what's set aside or unusable
  there is in the copy too, and counts again on the same terms.
- Copying makes no build usable or unusable. A copy counts as a hunt that reported each of its
  `unusable` builds, and of the same file, so only it or a maintainer can end that report. But one
  that was cleared stays cleared.
- Other writes wait for a copy, which takes up to half a second with 10,000 unusable reports.
- A hunt begins with rebuilding off. Only its engineer turns that on or off, while the hunt is open.
  `rebuild` and `waiting_for` are shown with one hunt, as its suggestion is, and not in `GET /hunts`.
- A hunt waits only while it's open, has rebuilding on and has no suggestion, even if an end is
  unusable. Waiting doesn't withhold its answer.
- A change is buildable for a hunt if it's strictly inside the remaining range, isn't in its `reports`,
  and on that platform has no stored build and is neither unusable nor unbuildable.
- A hunt waits for the buildable change that's farthest from the nearest one that isn't, counting the
  range's ends. Ties go as for suggestions. That follows every verdict, upload and mark at once.
- CI's list has each awaited change once, in ascending order, with its hunts, oldest first.
- A claim is for 1 to 86,400 seconds. Of the listed changes with no running claim, it takes the one
  with the most hunts, and on a tie the newer.
- A claim ends when the server's clock reaches `claimed_until`, or its change is stored or marked, and
  in no other way. It has no owner, and never stands in the way of an upload.
- A claim that repeats an `Idempotency-Key` gets its first reply and claims nothing, so each poll
  needs a new key, or none.
- Any change with no stored build can be marked unbuildable, on any platform, with a reason of 1 to
  500 bytes. Marking it again replaces the reason. Unmarking it or storing its build ends the mark
  for good.
- A marked suspect is `unbuildable` in place of `missing`, even if it's also unusable, and only it has
  a `reason`. A mark sets no verdict aside, and doesn't stop a hunt from opening with that change.
