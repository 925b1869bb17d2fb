# Reviews

All that's below has since been settled. The first bug and questions 2, 6, 7 and 9 are fixed. The
second bug and question 10 are under Limits in README.md, and the rest stay as they are.

## 2027-01-09, of ba0ae5b

One bug, which needs an extreme but allowed input. I saw no lost data, no panic and nobody changing
what isn't theirs.

### What I tried

All of it was on the built server.

- 209 random runs of 400 steps against a model written for this review: uploads, thinning, verdicts,
  copies, clearings, marks, claims, paging and restarts. Every reply agreed.
- Strangers, engineers on maintainers' routes, odd numbers and titles, reused idempotency keys,
  uploads cut short, resumed downloads, and files that were damaged, cut short or lost.
- Up to 130 callers at once, and 15 kills during uploads, thinning and copying.
- Data from the first release, and from the one before copies, opened and then copied.
- A 16 GiB build, and a million builds with 2,000 open hunts, where an upload that thins takes 2 s.

### Bug: copies of one hunt can stop it being shown, and stop CI's list for the whole platform

Input:

1. Upload linux builds 0 to 10000, 10100, 20000 and 20010.
2. Ann hunts from 0 to 10100, reports 1 to 10000 `unusable`, and turns rebuilding on.
3. Cy hunts from 20000 to 20010, and turns rebuilding on. CI's list has 10050 and 20005.
4. Bo copies Ann's hunt and closes the copy, 240 times. Each gets 201 and 200, in 72 s in all.

The right answer: Ann's hunt is shown as before, CI's list still has 10050 and 20005, and a claim
gets one of them. Every request was within the limits. NOTES.md says that copying leaves a hunt as it
was (rule 12) and that a waiting hunt is on CI's list (rule 10).

What it did, also after a restart:

| Request | Reply |
|-|-|
| `GET /hunts/:id`, for Ann's hunt | 507 `over_memory` |
| `GET /rebuilds/linux` | 507 `over_memory`, so Cy's hunt isn't listed either |
| `POST /rebuilds/linux/claim` | 413 `over_memory` |

At 230 copies Ann's hunt was still shown. Once she turns rebuilding off the list works again, but
turning it back on gets 413. The closed copies can't be deleted.

It's slow well before that. With 100 open copies of her hunt that have rebuilding on, the list took
17 s for its one entry. A claim took 22 s, and held up an upload on another platform for as long.
With 10 copies each took 0.2 s.

### For the owner to decide

I saw each of these, and each fits README.md and NOTES.md. They begin with builds 10, 20, 30, 40 and
50, and hunts from 10 to 50.

1. **Should a late `unusable` report apply to the file that was tried?** Ann reports 30 good and 40
   bad, and closes. Bo reports 30 and 40 good. A maintainer replaces 30, and Bo then corrects his 30
   to `unusable`, meaning the old file. The maintainer clears 30, since the new one works. Ann's
   answer is 31 to 40 again with nothing `doubtful`, though it rests on the broken file. Clearing
   first and replacing afterwards ends the same way, as README.md warns.
2. **Should a file that was found broken be remembered?** 30 is reported `unusable`, replaced and
   cleared. Later it's deleted, and CI uploads the first, broken bytes again. They're suggested, and
   a `good` on them counts.
3. **Should someone's copy stop me from correcting my own report?** This is NOTES.md's open question.
   Ann reports 30 `unusable` by mistake, and Bo copies her hunt and closes the copy. Her `good` now
   gets 409 `unusable_build`, even after she takes the report back. Bo can't take his back either,
   so only a maintainer can end it.
4. **Should a copy be able to widen its original's answer for good, with no build to try?** Ann
   reports 30 good and 40 bad, and closes, and 30 is deleted. Bo copies her hunt, corrects 30 to
   `unusable`, and closes. Her answer of 31 to 40 becomes 11 to 40, and stays so even after the very
   same bytes are uploaded and cleared.
5. **Should a copy be offered a mended build?** Ann reports 20 good, 30 `unusable` and 40 bad, and
   closes. 30 is replaced and cleared. Bo's copy has no suggestion, and answers with 20 suspects,
   calling 30 `unusable`. Nothing in it tells him that taking the report back would halve them.
6. **Should a mended build be safe until it's cleared?** In a full archive, the next upload thins it
   first, since it's still unusable. Clearing it then gets 409 `no_build`.

## 2027-01-09, of 960903f

This is a second review of the same code, so the bug above still stands. I found one more, which also
needs an archive at its limit. I saw no wrong answer, no panic, and no lost data apart from question 7.

### What I tried

All of it was on the built server, with four cores.

- Hunts across a million builds, with up to 10,000 of those unusable and several callers at once,
  and 32 uploads at once that each thin that archive.
- Answers with 200 other platforms, listing and clearing with 2,000 copies of a long hunt, and
  10,000 verdicts that each have an `Idempotency-Key`.
- Build files that were swapped, lengthened, all lost or linked from another folder, and resuming a
  damaged download. A journal that was cut, damaged or lost, and a second server on the same data.
- Partial, compressed and form uploads, which are refused. Marking, deleting, replacing and SIGTERM
  during an upload. Odd capacities, token lists and names, and a claim's key across a restart.

### Bug: a hunt across a million builds refuses verdicts while others use the server

Input:

1. Upload one-byte builds 0 to 998999 for `x86_64-unknown-linux-gnu`.
2. Cy reports every 99th from 50 on `unusable`, 10,000 in all, each in a short hunt that is then closed.
3. Ann hunts from 0 to 998999, and three clients keep asking for her hunt with `GET /hunts/:id`.
4. Ten times over, Bo opens a hunt from 0 to 998999, and Ann reports the next of 1 to 10 `good`.

The right answer: 201 and 200 each time, as they get when nobody is reading. It's all within the
limits in NOTES.md, and README.md says that a fitting verdict on a stored, usable build is taken.

What it did: all 10 verdicts and 9 of the 10 openings got 422 `over_cpu`, "nothing was saved, so ask
for less at once". There's no less to ask for, and a client won't expect a retry to help after a 422.

It depends on the machine's speed, since each of those requests takes 0.7 to 0.9 s even alone.

| Variation | Refused with 422 |
|-|-|
| One reader | 2 of 20 |
| No unusable builds | 1 of 20 |
| Hunts half as wide, with three readers or eight | None |
| A fresh million builds with a 64-byte platform name, and no readers. Two engineers each report 20 `unusable` in their own hunts across it, at the same time | 6 of 40 |

### For the owner to decide

I saw each of these, and each fits README.md and NOTES.md. The numbers go on from those above.

7. **Should one engineer's reports be able to empty a platform?** A full archive has just linux builds
   10, 20, 30, 40 and 50. Ann's test script is broken, so she reports all five `unusable`, and closes.
   Five mac uploads then remove all five, the oldest and newest included, while no mac build is
   thinned. No maintainer was asked, and clearing now gets 409 `no_build`.
8. **Should CI be asked to rebuild a broken build?** There are builds 29, 30 and 31. Ann hunts from 29
   to 31, and reports 30 `unusable`. Deleting it gets 409 `build_in_use` until she closes, which
   README.md's steps for mending don't mention. Once it's deleted, Bo hunts from 29 to 31 with
   rebuilding on. His answer calls 30 `missing`, but he waits for nothing and CI's list is empty, and
   nothing in his hunt says why.
9. **Should repeating a verdict vouch for a file that's gone?** With builds 10 to 50 as above, Ann
   reports 30 good and 40 bad, and closes. 30 is reported `unusable`, replaced, cleared and later
   deleted. Cy copies her hunt, where 30 is `doubtful`, and sends `good` for 30, as a script that
   replays her verdicts would. The answer is 31 to 40 with nothing `doubtful`, though nobody ever
   downloaded the new file.
10. **Should an engineer be able to fill the server's memory for good?** With `STET_MEMORY=1G`, Bo
    copies a hunt that has 10,000 verdicts and closes the copy, over and over. After 1,634 copies, in
    49 s, his next one and Cy's new hunt get 507 `memory`. Cy could open one 30 s later, and
    uploads and verdicts never stopped. But a restart left room for only ten more copies, and no hunt can
    be deleted. Each takes half a megabyte, so one engineer's limit of 100,000 would allow about 50 GB.
