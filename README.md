# Old compilers for finding regressions

An HTTP archive of compiler builds, written in Stet. An engineer opens a hunt with a good and a bad
build, and tries the builds that it suggests until it can say which changes could have begun the
bug. When the archive is full, it removes the builds that will be missed least, and never one that
an open hunt needs. A hunt that runs out of builds can ask CI for more. NOTES.md has the detailed
rules.

## Running it

    stet build
    export CAPACITY=10GiB
    export MAINTAINER_TOKENS=ci:[REDACTED] ENGINEER_TOKENS=ann:[REDACTED]
    tmp/main

| Setting | What it is |
|-|-|
| `CAPACITY` | The most that the builds may add up to. `GB` means `GiB`, and so on. Leave room on the disk beyond it, since an upload arrives before anything is removed for it |
| `ENGINEER_TOKENS` | Comma-separated `name:token` pairs for those who download builds and hunt |
| `MAINTAINER_TOKENS` | The same for those who may also add and remove builds, such as your CI |
| `DATA`, `HOST`, `PORT` | Optional: `data`, `127.0.0.1` and `8080`. `HOSTS` lists any names that it's called by |

In another shell, upload some builds and hunt through them:

    ci() { curl -s -H 'Authorization: Bearer [REDACTED]' "$@"; }
    ann() { curl -s -H 'Authorization: Bearer [REDACTED]' "$@"; }
    at=127.0.0.1:8080

    for n in 100 102 104 107; do echo "compiler $n" | ci -T - $at/builds/linux/$n; done
    id=$(ann $at/hunts --json '{"platform":"linux","good":100,"bad":107}' | cut -d'"' -f4)
    ann $at/hunts/$id                # suggests 104
    ann $at/builds/linux/104         # downloads it
    ann -X PUT $at/hunts/$id/reports/104 --json '{"verdict":"bad"}'       # suggests 102
    ann -X PUT $at/hunts/$id/reports/102 --json '{"verdict":"unusable"}'  # answers 101 to 104
    ann -X POST $at/hunts/$id/close  # lets its builds be thinned

## Routes

| Route | Who | What it does |
|-|-|-|
| `PUT /builds/:platform/:change` | maintainer | Stores the body as a build, and lists those `removed` for it. The same bytes again repair it |
| `DELETE /builds/:platform/:change` | maintainer | Removes a build that no open hunt needs |
| `DELETE /builds/:platform/:change/unusable` | maintainer | Says that a stored build is usable after all |
| `PUT /builds/:platform/:change/unbuildable` | maintainer | Marks a change that won't build, with a `reason` of 1 to 500 bytes |
| `DELETE /builds/:platform/:change/unbuildable` | maintainer | Ends any such mark |
| `GET /builds/:platform/:change` | team | Downloads a build |
| `GET /builds/:platform` | team | Lists builds, with their sizes and SHA-256 hashes |
| `GET /archive` | team | Shows the space in use |
| `POST /hunts` | team | Opens a hunt: `platform`, `good`, `bad` and an optional `title` |
| `POST /hunts/:id/copy` | team | Opens a hunt of your own that begins with this one's verdicts |
| `GET /hunts` | team | Lists hunts, newest first. Filter by `open` and `engineer` |
| `GET /hunts/:id` | team | Shows the `remaining` range, and a `suggestion` or else any `answer` |
| `GET /hunts/:id/suspects` | team | Lists the changes that could be responsible so far |
| `PUT /hunts/:id/reports/:change` | its engineer | Gives or corrects a `verdict`: `good`, `bad` or `unusable` |
| `DELETE /hunts/:id/reports/:change` | its engineer | Takes a verdict back |
| `PUT /hunts/:id/rebuild` | its engineer | Turns `rebuild` on, so that the hunt asks CI when it has no suggestion |
| `DELETE /hunts/:id/rebuild` | its engineer | Turns it off |
| `POST /hunts/:id/close` | its engineer, maintainer | Ends the hunt |
| `GET /rebuilds/:platform` | team | Lists the changes that hunts are waiting for |
| `POST /rebuilds/:platform/claim` | maintainer | Claims the most wanted one for 1 to 86,400 `seconds`, or gives 204 |
| `GET /healthz` | anyone | Says whether it's ready |

Lists take a `limit` of up to 1,000, and a `from`, which is the previous page's `next`. An `answer`
is the first page of `/suspects`. A refusal is `{"error": CODE, "message": …}`. Send an
`Idempotency-Key` header to retry opening or copying a hunt safely. A retry gets the first reply, as
it was then, or 409 `already_done` if that was too large to keep, at about a megabyte.

While anyone has a build reported as unusable, every hunt's good or bad verdict on it is set aside,
and listed under `doubtful`. So a hunt's range can widen, even after it's closed. A new verdict
that contradicts only set-aside ones takes their place.

**The archive can't tell that a report is mistaken.** Thinning keeps each platform's oldest and newest
stored builds, usable or not, and its oldest and newest usable ones. Other reported builds go first,
so clear a mistaken report before the next upload to a full archive.

To mend a broken build, delete it, upload the new file, and **only then** clear it. Verdicts on the
old file stay set aside, since it never worked. Thinning spares the new file until the build is usable
or that file is itself reported. Clearing an unusable build that was deleted or thinned gets 409
`no_build`. But **clearing while the reported file is still stored vouches for that file**, and so
does taking the report back before the new one is uploaded. Its verdicts then count again, even if
it's replaced afterwards.

A verdict on a replaced file counts again once its engineer repeats or corrects it, and that needs a
stored build to try. Without one, it gets 409 `no_build`. Other verdicts can be corrected after their
builds have gone.

**A reported file that has been replaced can't come back.** If its report stood as it was replaced,
uploading its bytes for that platform and change gets 409 `broken_file`, for good, and changes nothing.
While another file is stored, it gets `build_exists` instead. These files aren't refused:

- One that's reported but hasn't been replaced yet.
- One that was cleared, or whose reports were taken back, before it was replaced.
- One whose hash the report doesn't have, because it had already gone or the report is a very old one.
- One that was replaced by a release from before `broken_file`, which may not be remembered.

If a build's file is lost or damaged on the disk, its download gets 503 or is cut off. Upload the same
bytes again to repair it, which works even while a hunt needs the build.

**Nothing can stand in for the two changes that a hunt was opened with.** While one of them is
unusable and is still an end of the remaining range, it's listed under `doubtful`, `answer` is null,
and `/suspects` gets 409 `unusable_build`. The hunt goes on suggesting and protecting builds. It can
answer again once a verdict moves that end or that same file is usable. Otherwise, open a wider hunt.
An engineer may report either of the two `unusable`. In their own hunt it then stays so until they
take the report back, even if a maintainer clears it.

## Carrying on from another hunt

Anyone may copy any hunt, open or closed, even if its builds have been thinned:

    ann -X POST $at/hunts/$id/copy   # a new open hunt, whose `copied_from` is $id

The copy has the original's platform, title, `opened_with` and verdicts, and has rebuilding off. From
then on it's a hunt like any other. **Copying clears up no doubts:** a verdict that's set aside stays
so, and so does an unusable end. An `unusable` report that still stands becomes the copy's too, so
the build is unusable until both hunts take it back or a maintainer clears it. One that was cleared
stays cleared.

## Rebuilding

A hunt with `rebuild` on and no suggestion shows the change that it's `waiting_for`. A CI worker
claims such a change, and then uploads its build as usual, or marks it unbuildable:

    id=$(ann $at/hunts --json '{"platform":"linux","good":104,"bad":107}' | cut -d'"' -f4)
    ann -X PUT $at/hunts/$id/rebuild                         # waits for 105
    ci $at/rebuilds/linux/claim --json '{"seconds":7200}'    # claims 105
    ci -X PUT $at/builds/linux/105/unbuildable --json '{"reason":"link error"}'
    ci $at/rebuilds/linux/claim --json '{"seconds":7200}'    # claims 106
    echo "compiler 106" | ci -T - $at/builds/linux/106
    ann $at/hunts/$id                                        # suggests 106

A claim can't be extended or given back, so ask for longer than a build takes. If a worker dies, its
change can be claimed again once the time is up. An upload that gets `archive_full` leaves the change
listed and claimed, and can be tried again.

## Limits

NOTES.md has the limits on sizes and counts. Two more depend on the machine:

- A request on a hunt across a million builds may get 422 `over_cpu` under load. Nothing was saved,
  and it can be sent again.
- Hunts are kept in memory for good, including closed ones and copies, so enough long ones can fill it.

## What's proved

The proofs take the store's word for how its tables behave. They don't rule out a request that
panics, or runs out of time or memory. It then fails and saves nothing, and so may every retry.
The limits above are two such cases.

### For every route

These are also checked as each change is saved.

- Only maintainers add, repair or remove builds. A stored build's SHA-256 hash, size and
  `uploaded_at` never change.
- No build inside an open hunt's remaining range is removed, however that range has widened.
- A change that adds a build leaves the archive within its capacity.
- Thinning never takes a platform's oldest or newest stored build, counting the upload. Nor does it
  take a file that has replaced an unusable one, while it's waiting to be cleared and isn't reported.
- Only its engineer changes a hunt, though a maintainer may close it. A closed hunt stays closed,
  and its reports never change.
- A copy begins with just its original's platform, opening changes and verdicts, on the same files.
- Making a copy leaves the original as it was, and no request changes the reports of both.
- Nobody newly calls a build good or bad while it's known to be unusable. A copy may inherit such a
  verdict, which is set aside there too.
- A new verdict drops no other, except set-aside ones.
- A new unusable report records a *finding*, which makes its build unusable for the whole team.
  A copied report gets one if the original's still stands, and it's of the same file.
- A finding goes only with its report, or when a maintainer clears that build while it's stored.
  Removing the build or closing the hunt doesn't end it.
- When a different file takes a reported one's place, verdicts on the old one stay set aside. No
  clearing can make one count again. Only its engineer can, and only while a build is stored.
- A file that's replaced while a finding has its hash is never stored again for that platform and
  change. No other file is listed as broken.
- Only maintainers mark, unmark and claim. Nothing leaves a stored build marked, or a stored or
  marked change claimed.
- A running claim is never replaced or shortened, and goes only when its change is stored or marked.
  So no two on one change run at once, by the server's clock.
- A finding stands only while its report does, and nobody but its engineer or a maintainer takes it
  back. The proof of this one assumes that data saved by earlier releases already fits it.

### Of a hunt

- Its remaining range is exactly the changes that fit the verdicts that count: its good and bad
  ones, except on builds that are unusable on its platform, or were replaced while they were.
- Recording a verdict drops only set-aside ones that it contradicts, and taking one back drops no
  other. While an open hunt has room, its engineer's verdict on a stored, usable build between its
  opening changes is taken if it fits those that count. So is an unusable report on any stored build
  from the one to the other, including both. A correction needs no stored build, if the build is
  usable and the hunt last tried its latest file.
- An open hunt is shown with a suggestion whenever a stored, usable build that it hasn't tried
  could narrow its range, and the suggestion is such a build. If it has tried nothing inside that
  range, no other would leave fewer suspects at worst.
- A page of the answer leaves out no change that fits those verdicts, whether or not it has a build,
  and lists no other. Its `count`, and each suspect's `build`, `reason` and `other_platforms`, are
  right.
- An answer is given only if a usable build rules out each change that it leaves out, and
  `/suspects` is withheld for no other reason. A hunt with no suggestion has the first page of
  `/suspects` as its `answer`. A build that the hunt itself reports unusable rules nothing out, even
  once it's cleared.
- `reports` lists just its verdicts, and `doubtful` just the set-aside ones and any unusable end.
- Giving, correcting or taking back a verdict changes no other hunt's reports.
- Any hunt can be copied, apart from the limits on an engineer's hunts. The copy is open, has
  rebuilding off, and has the original's title, suspects and verdicts, with the same ones set aside.
  Making it changes no other hunt, and makes no build usable or unusable.

### Of uploading, thinning and deleting

- An upload for a stored build succeeds just when it has the same hash and size. The build then has
  the new file, and no other build, no verdict and no finding changes.
- An upload of a new build that succeeds is stored, and removes just the builds that it lists.
- It removes nothing while there's room, and stops as soon as there is.
- Each build that goes leaves the narrowest gap at its turn, with unusable builds and ties in the
  order that NOTES.md gives. A platform's oldest and newest usable builds stay.
- Apart from the limits on sizes and counts, it fails just when its file is listed as broken, or when
  removing all the builds that may go wouldn't make room.
- A stored build can be deleted unless an open hunt needs it, and no other goes with it.

### Of rebuilding

- A hunt waits just when it's open, has rebuilding on, has no suggestion and has a *buildable*
  change: one inside its range that it hasn't tried, and that isn't stored, unusable or marked.
  It waits for the one that's farthest from any that isn't, with ties as NOTES.md gives them.
- CI's list has each awaited change once, in ascending order, with just the hunts that wait for it,
  and any running claim's time. So an open hunt with rebuilding on has a suggestion or is listed,
  unless no change is buildable for it.
- Once a listed change is stored, it's the suggestion of every hunt that was waiting for it.
- A claim takes a listed change whenever one has no running claim. Of those, it takes the one with
  the most hunts, and on a tie the newer. It's saved for the time that was asked for.
- Marking is refused just for a stored build. It changes no hunt's range or suspects, other than how
  they're described.

### Where the proofs stop

- The space in use comes from a total that the store keeps. That it's the sum of the builds' sizes
  is only tested, and all that's proved about capacity and room rests on it.
- What's proved of hunts, uploads, deleting and rebuilding is about the functions that the routes
  call. That a route passes them what was asked for, and sends back their result as JSON, is only
  tested.
- What others can't change in your hunt is its reports, not its answer. An `unusable` report in any
  hunt, even a copy of yours, can change your range, suggestion and answer, also after you close it.
- An `unusable` report is taken to be about the file that's stored when it arrives. If the broken
  file had already been replaced, clearing the new one makes verdicts on the broken one count again.
- A file is listed as broken only if its report has its hash. One that had gone before it was reported
  isn't, and nor is one that an earlier release replaced.
- A build is "usable" unless the archive has been told otherwise. The two changes that a hunt was
  opened with are taken on its engineer's word, even if they never had a build.
- The rules trust sign-in for who the caller is.

## What's only tested

- That a download has the bytes that were uploaded, also after a repair or during one, and that a
  removed or repaired build's old file is freed.
- That suggestions move away from runs of unusable builds, and how they break ties.
- Which code a refused upload or verdict gets, such as `broken_file` or `no_build`.
- Opening, closing and listing hunts, listing builds, sign-in, and the routes' other refusals.
- Turning rebuilding on and off, unmarking, the pages of CI's list, and that an entry has each of its
  hunts once, oldest first.
- The limits on an engineer's hunts, copies included, and on the number of builds. The gate reaches
  low ones, and slow/full_limits.py reaches the real ones.
- That opening or copying a hunt happens once for each `Idempotency-Key`.
- That answers keep the real culprit while broken files fool engineers, and are reported and mended.
- Simultaneous requests, crashes and disk faults.
- The whole server against a plain model, with builds of unequal size, hunts that disagree, copies,
  maintainers' clearings, old files that come back, and CI's claims, marks and rebuilds.
- The built server with thousands of builds and marks, hundreds of set-aside verdicts, a hundred
  waiting hunts and a large upload, in test/large_archive.py.
- That hundreds of copies of a long hunt leave it, CI's list and claims prompt, and that closed ones
  don't slow everyday requests, in test/many_copies.py. slow/many_copies.sh runs it at full size.
