# Reviews

## 2027-01-09, of ba0ae5b

One bug, which needs an extreme but allowed input. I saw no lost data, no panic and nobody changing
what isn't theirs.

### What I tried

All of it was on the built server.

- 209 random runs of 400 steps against a model written for this review: uploads, thinning, verdicts,
  copies, clearings, marks, claims, paging and restarts. Every reply agreed.
- Strangers, engineers on maintainers' routes, odd numbers and titles, reused idempotency keys,
  uploads cut short, resumed downloads, and files that were damaged, cut short or lost.
- Up to 130 callers at once, and 15 kills during uploads, thinning and copying.
- Data from the first release, and from the one before copies, opened and then copied.
- A 16 GiB build, and a million builds with 2,000 open hunts, where an upload that thins takes 2 s.

### Bug: copies of one hunt can stop it being shown, and stop CI's list for the whole platform

Input:

1. Upload linux builds 0 to 10000, 10100, 20000 and 20010.
2. Ann hunts from 0 to 10100, reports 1 to 10000 `unusable`, and turns rebuilding on.
3. Cy hunts from 20000 to 20010, and turns rebuilding on. CI's list has 10050 and 20005.
4. Bo copies Ann's hunt and closes the copy, 240 times. Each gets 201 and 200, in 72 s in all.

The right answer: Ann's hunt is shown as before, CI's list still has 10050 and 20005, and a claim
gets one of them. Every request was within the limits. NOTES.md says that copying leaves a hunt as it
was (rule 12) and that a waiting hunt is on CI's list (rule 10).

What it did, also after a restart:

| Request | Reply |
|-|-|
| `GET /hunts/:id`, for Ann's hunt | 507 `over_memory` |
| `GET /rebuilds/linux` | 507 `over_memory`, so Cy's hunt isn't listed either |
| `POST /rebuilds/linux/claim` | 413 `over_memory` |

At 230 copies Ann's hunt was still shown. Once she turns rebuilding off the list works again, but
turning it back on gets 413. The closed copies can't be deleted.

It's slow well before that. With 100 open copies of her hunt that have rebuilding on, the list took
17 s for its one entry. A claim took 22 s, and held up an upload on another platform for as long.
With 10 copies each took 0.2 s.

### For the owner to decide

I saw each of these, and each fits README.md and NOTES.md. They begin with builds 10, 20, 30, 40 and
50, and hunts from 10 to 50.

1. **Should a late `unusable` report apply to the file that was tried?** Ann reports 30 good and 40
   bad, and closes. Bo reports 30 and 40 good. A maintainer replaces 30, and Bo then corrects his 30
   to `unusable`, meaning the old file. The maintainer clears 30, since the new one works. Ann's
   answer is 31 to 40 again with nothing `doubtful`, though it rests on the broken file. Clearing
   first and replacing afterwards ends the same way, as README.md warns.
2. **Should a file that was found broken be remembered?** 30 is reported `unusable`, replaced and
   cleared. Later it's deleted, and CI uploads the first, broken bytes again. They're suggested, and
   a `good` on them counts.
3. **Should someone's copy stop me from correcting my own report?** This is NOTES.md's open question.
   Ann reports 30 `unusable` by mistake, and Bo copies her hunt and closes the copy. Her `good` now
   gets 409 `unusable_build`, even after she takes the report back. Bo can't take his back either,
   so only a maintainer can end it.
4. **Should a copy be able to widen its original's answer for good, with no build to try?** Ann
   reports 30 good and 40 bad, and closes, and 30 is deleted. Bo copies her hunt, corrects 30 to
   `unusable`, and closes. Her answer of 31 to 40 becomes 11 to 40, and stays so even after the very
   same bytes are uploaded and cleared.
5. **Should a copy be offered a mended build?** Ann reports 20 good, 30 `unusable` and 40 bad, and
   closes. 30 is replaced and cleared. Bo's copy has no suggestion, and answers with 20 suspects,
   calling 30 `unusable`. Nothing in it tells him that taking the report back would halve them.
6. **Should a mended build be safe until it's cleared?** In a full archive, the next upload thins it
   first, since it's still unusable. Clearing it then gets 409 `no_build`.
