# Old compilers for finding regressions

This is an HTTP archive of compiler builds, written in Stet. It helps an engineer find the change
that began a bug, by suggesting old builds to try until few changes are left to blame.

Every change to the compiler has a number, and a *build* is the compiler at one change, for one
platform. *Maintainers*, such as your CI, upload builds. An engineer opens a *hunt* between a good
build and a bad one, and reports a *verdict* on each build that they try: `good`, `bad`, or
`unusable` if it's too broken to tell. The verdicts narrow the hunt's *remaining range*, and the
changes in it that could have begun the bug are its *suspects*. Once there's no build left to try,
the hunt's *answer* lists them all, including those that have no build.

When the archive is full, an upload *thins* it, which means that it removes the builds that will be
missed least. It never removes one in an open hunt's remaining range.

## Running a hunt

Start the server:

    stet build
    export CAPACITY=10GiB
    export MAINTAINER_TOKENS=ci:[REDACTED] ENGINEER_TOKENS=ann:[REDACTED]
    tmp/main

| Setting | What it is |
|-|-|
| `CAPACITY` | The most that the builds may add up to. `GB` means `GiB`, and so on |
| `ENGINEER_TOKENS` | Comma-separated `name:token` pairs for those who download builds and hunt |
| `MAINTAINER_TOKENS` | The same for those who may also add and remove builds |
| `DATA`, `HOST`, `PORT` | Optional: `data`, `127.0.0.1` and `8080`. `HOSTS` lists any names that it's called by |

In another shell, upload four builds and hunt through them. This needs curl 7.82 or later.

    ci() { curl -s -w '\n' -H 'Authorization: Bearer [REDACTED]' "$@"; }
    ann() { curl -s -w '\n' -H 'Authorization: Bearer [REDACTED]' "$@"; }
    at=127.0.0.1:8080

    for n in 100 102 104 107; do echo "compiler $n" | ci -T - $at/builds/linux/$n; done
    id=$(ann $at/hunts --json '{"platform":"linux","good":100,"bad":107}' | cut -d'"' -f4)
    ann $at/hunts/$id                # suggests 104
    ann $at/builds/linux/104         # downloads it
    ann -X PUT $at/hunts/$id/reports/104 --json '{"verdict":"bad"}'       # suggests 102
    ann -X PUT $at/hunts/$id/reports/102 --json '{"verdict":"unusable"}'  # answers 101 to 104
    ann -X POST $at/hunts/$id/close  # lets its builds be thinned

The examples below carry on in that shell.

## Unusable builds

One `unusable` report makes a build unusable for the whole team. It stays so until every hunt that
reported it takes that back, or a maintainer *clears* it by saying that it works. Meanwhile, every
hunt's good or bad verdict on it is *set aside*: it doesn't count, and it's listed under `doubtful`.
So a hunt's range can widen, even after it's closed.

**Nothing can stand in for the two builds that a hunt was opened with.** While one of them is
unusable and is still an end of the range, it's `doubtful` too, `answer` is null, and `/suspects`
gets 409 `unusable_build`. The hunt goes on suggesting builds and keeping them from being removed,
and can answer again once a verdict moves that end or that same file is usable. Otherwise, open a
wider hunt. If you reported that end yourself, you have to take the report back, even after it's
cleared.

### Mending a build

To *mend* an unusable build, delete it, upload a working file, and **only then** clear it. It can't
be deleted while it's in an open hunt's range, or cleared while it has no file (409 `no_build`).

    ci -X DELETE $at/builds/linux/102
    echo "mended 102" | ci -T - $at/builds/linux/102
    ci -X DELETE $at/builds/linux/102/unusable

The order matters. **Clearing while the reported file is still stored vouches for that file**, and
so does taking the report back before the new one is uploaded. Its verdicts then count again, even
if it's replaced afterwards.

After mending, verdicts on the old file stay set aside. Each counts again only once its engineer
repeats or corrects it, which gets 409 `no_build` unless there's a stored build to try. The old file
is now *broken*, and uploading it for that platform and change gets 409 `broken_file` for good.

A file that's lost or damaged on the disk needs no mending. Its download gets 503 or is cut off, and
uploading the same bytes again *repairs* it, even while a hunt needs it.

## Copying a hunt

Anyone may carry on from any hunt, open or closed, even if its builds have been thinned:

    ann -X POST $at/hunts/$id/copy   # opens a hunt whose `copied_from` is $id

The copy is yours, and has the original's platform, title, opening builds and verdicts. **Copying
clears up no doubts,** so what was set aside or unusable stays so. An `unusable` report becomes the
copy's too, unless it was cleared, so both hunts have to take it back.

## Rebuilding

A hunt begins with *rebuilding* off, and so does a copy. Once it's on, a hunt that has no suggestion
asks CI for a *buildable* change, and shows it as `waiting_for`. That's a change inside its range
that it hasn't tried, and that isn't stored, unusable or *marked* as one that won't build. A CI
worker *claims* such a change so that no other builds it, and then uploads it or marks it:

    id=$(ann $at/hunts --json '{"platform":"linux","good":104,"bad":107}' | cut -d'"' -f4)
    ann -X PUT $at/hunts/$id/rebuild                         # waits for 105
    ci $at/rebuilds/linux/claim --json '{"seconds":7200}'    # claims 105
    ci -X PUT $at/builds/linux/105/unbuildable --json '{"reason":"link error"}'
    ci $at/rebuilds/linux/claim --json '{"seconds":7200}'    # claims 106
    echo "compiler 106" | ci -T - $at/builds/linux/106
    ann $at/hunts/$id                                        # suggests 106

A claim can't be extended or given back, so ask for longer than a build takes. If a worker dies, its
change can be claimed again once the time is up. If its upload finds no room, the change stays
claimed and waited for, and the upload can be tried again.

## Routes

| Route | Who | What it does |
|-|-|-|
| `PUT /builds/:platform/:change` | maintainer | Stores the body as a build, and lists those `removed` for it |
| `DELETE /builds/:platform/:change` | maintainer | Removes a build that no open hunt needs |
| `DELETE /builds/:platform/:change/unusable` | maintainer | Clears a build |
| `PUT /builds/:platform/:change/unbuildable` | maintainer | Marks a change, with a `reason` of 1 to 500 bytes |
| `DELETE /builds/:platform/:change/unbuildable` | maintainer | Ends any mark |
| `GET /builds/:platform/:change` | team | Downloads a build |
| `GET /builds/:platform` | team | Lists builds, with their sizes and SHA-256 hashes |
| `GET /archive` | team | Shows the space in use |
| `POST /hunts` | team | Opens a hunt: `platform`, `good`, `bad` and an optional `title` |
| `POST /hunts/:id/copy` | team | Copies a hunt |
| `GET /hunts` | team | Lists hunts, newest first. Filter by `open` and `engineer` |
| `GET /hunts/:id` | team | Shows the `remaining` range, and a `suggestion` or else any `answer` |
| `GET /hunts/:id/suspects` | team | Lists the suspects so far. An `answer` is its first page |
| `PUT /hunts/:id/reports/:change` | its engineer | Gives or corrects a `verdict` |
| `DELETE /hunts/:id/reports/:change` | its engineer | Takes a verdict back |
| `PUT /hunts/:id/rebuild` | its engineer | Turns `rebuild` on |
| `DELETE /hunts/:id/rebuild` | its engineer | Turns it off |
| `POST /hunts/:id/close` | its engineer, maintainer | Ends the hunt |
| `GET /rebuilds/:platform` | team | Gives CI's list of the changes that hunts wait for |
| `POST /rebuilds/:platform/claim` | maintainer | Claims the most wanted one for 1 to 86,400 `seconds`, or gives 204 |
| `GET /healthz` | anyone | Says whether the server is ready |

Lists take a `limit` of up to 1,000, and a `from`, which is the previous page's `next`. A refusal is
`{"error": CODE, "message": …}`. Send an `Idempotency-Key` header to retry opening or copying a hunt
safely. A retry gets the first reply, or 409 `already_done` if that was over about a megabyte.

## Limits and warnings

- **The archive can't tell that a report is mistaken,** and thinning takes unusable builds first. So
  clear a mistaken report before the next upload to a full archive.
- Thinning spares each platform's oldest and newest stored builds, and its oldest and newest usable
  ones. It also spares a mended build until it's usable or its new file is reported. If it can't
  make room, the upload gets 507 `archive_full` and nothing is removed.
- Hunts don't expire, so a forgotten one can keep the archive full until it's closed.
- Leave room on the disk beyond `CAPACITY`, since an upload arrives before anything is removed.
- A report is taken to be about the file that's stored when it arrives. If the faulty file had
  already been replaced, clearing the new one makes verdicts on the faulty one count again.
- A replaced file isn't refused if it had gone before it was first reported, or if its report is too
  old to have its hash. One that was replaced under a release from before `broken_file` may be let
  back in too.
- A request on a hunt across a million builds may get 422 `over_cpu` under load. Nothing was saved,
  and it can be sent again.
- Hunts are kept in memory for good, including closed ones and copies, so enough long ones can fill
  it.

NOTES.md has the limits on sizes and counts, and the finer rules.

## What's proved

These hold for every route, and are also checked as each change to the data is saved:

- Only maintainers add, repair or remove builds, and a stored build's hash, size and `uploaded_at`
  never change. Adding one leaves the archive within its capacity.
- No build in an open hunt's range is removed. Thinning never takes a platform's oldest or newest
  stored build, or a mended one that it should spare.
- Only its engineer changes a hunt, though a maintainer may close it, and a closed hunt never
  changes.
- A copy begins with just its original's platform, opening builds and verdicts, on the same files,
  and shares just the `unusable` reports that haven't been cleared. No request changes both of them.
- Nobody newly calls an unusable build good or bad, and a new verdict drops only set-aside ones.
- A new `unusable` report makes its build unusable. That ends only when its engineer takes it back
  or corrects it, or a maintainer clears the build while it's stored.
- Verdicts on a replaced file stay set aside until their engineer gives them again while a build is
  stored. A file that's replaced while a standing report has its hash is never stored there again,
  and no other is listed as broken.
- Only maintainers mark, unmark and claim. A stored build is never marked, and a claim runs until
  its time is up or its change is stored or marked, so no two on one change run at once.

These hold for hunts:

- The range and the answer have exactly the changes that fit the verdicts that count. Each suspect's
  `build`, `reason` and `other_platforms` are right, and so are the hunt's `reports` and `doubtful`.
- `/suspects` replies just when every change that it leaves out is ruled out by a usable build,
  which the hunt doesn't itself report unusable. A hunt with no suggestion has that reply as its
  `answer`.
- An open hunt has a suggestion whenever a stored, usable build that it hasn't tried could narrow
  its range, and it's such a build. If the hunt has tried nothing inside that range, no other would
  leave fewer suspects at worst.
- While an open hunt has room, it takes a verdict on a stored, usable build between its opening
  ones, if that fits those that count. It takes an `unusable` report on any stored build from the
  one to the other, including both. A correction needs no stored build, if the build is usable and
  the hunt last tried its latest file.
- A verdict drops only set-aside ones that it contradicts, and taking one back drops no other.
  Neither changes another hunt's reports.
- Any hunt can be copied, within the limits on hunts. The copy is open, has rebuilding off, and has
  the same title, suspects and set-aside verdicts. Making it changes no other hunt, and makes no
  build usable or unusable.

These hold for uploading and deleting:

- An upload for a stored build succeeds just when it has the same hash and size, and changes only
  that build's file.
- A new build is refused just when its file is broken or no thinning could make room, apart from the
  limits on sizes and counts. Otherwise it's stored, and just the builds that it lists are removed.
- Thinning goes in the order that NOTES.md gives, keeps a platform's oldest and newest usable
  builds, and stops as soon as there's room.
- A stored build can be deleted unless an open hunt needs it, and no other goes with it.

These hold for rebuilding:

- A hunt waits just when it's open, has rebuilding on, has no suggestion and has a buildable change.
  It waits for the one that NOTES.md says, which becomes its suggestion once it's stored.
- CI's list has each such change once, in ascending order, with just the hunts that wait for it and
  any running claim's time.
- A claim takes the unclaimed change with the most hunts whenever there is one, and on a tie the
  newer. It's saved for the time that was asked for.
- Marking is refused just for a stored build, and changes no hunt's range or suspects.

The proofs stop in these places:

- They take the store's word for how its tables behave, and sign-in's for who the caller is. That a
  build is unusable only while a report stands, and that only its engineer or a maintainer ends
  that, also assumes that it's true of data from earlier releases.
- They don't rule out a request that panics, or runs out of time or memory. It then saves nothing,
  and every retry may fail too.
- Apart from the first list, they're about the functions that the routes call.
- They take a build to be usable unless it's reported, and take a hunt's opening builds on its
  engineer's word, even if those were never stored.
- They keep others from changing your reports, but not your answer, which anyone's `unusable` report
  can change.

## What's only tested

- A route passes on what was asked for, and sends back the result as JSON, or the right refusal.
- The space in use is the sum of the builds' sizes. All that's proved about capacity rests on this.
- A download has the bytes that were uploaded, even during a repair, and old files are freed.
- Suggestions move away from runs of unusable builds, and break ties as NOTES.md says.
- Sign-in, opening and closing hunts, turning rebuilding on and off, unmarking and listing all work.
  An entry in CI's list has each of its hunts once, oldest first.
- Opening or copying a hunt happens once for each `Idempotency-Key`.
- The limits on hunts and builds hold. slow/full_limits.py reaches the real ones.
- The rules hold through simultaneous requests, crashes and disk faults.
- The whole server agrees with a plain model, and its answers keep the real culprit while faulty
  files fool engineers and are mended.
- The built server copes with thousands of builds (test/large_archive.py), and stays prompt with
  hundreds of copies of a long hunt (test/many_copies.py, and slow/many_copies.sh at full size).
