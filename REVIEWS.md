# Reviews

## 2027-01-06, of 71e977e

### Bugs
**1. If the first try was refused, a retry can undo what was saved since.** After the example in README.md, hire a second fitter, Gil, and make both Fay and Gil Ann's fitters.

1. Fay sends `DELETE /actors/1/measurements/waist` with `Idempotency-Key: d1` when Ann has no waist measurement, as when Gil has just deleted it too. She gets 404. Suppose that this reply is lost.
2. Gil sends `PUT /actors/1/measurements/waist` with `{"millimeters":710}`, and gets 204.
3. Fay's request is sent again, with the same key.

*The right answer:* Gil's measurement stays. Rule 8 in NOTES.md says that a retry "never undoes what was saved after the first try", and README.md that a repeat gets the first reply or 409 `already_done`. Neither makes an exception for a refusal.

*What it did:* the retry got 204, and Gil's measurement was gone.

It happens to plans too. With the example's Ball and Duel, before the cue, one designer's `{"starts":350}` under a key got 409. A second designer set the cue and saved `{"starts":360}`. The first one's retry then got 204, and the scene started at 350.

This is rare, since a refusal's reply has to be lost, and the plan still has time for every change. The server library documents that a refused write runs again, so the owner may prefer to narrow rule 8.

### What was tried
All of this was on two copies of the built program that shared a database, and found nothing else.
- 12,000 random edits to scenes, garments, assignments and cues. Whether each was refused, the report and its fitters, and the paged lists matched a separate model. So did a garment's notes and `total`, for two fitters with one actor in common.
- A garment's notes as a stranger, as each role and as a fitter who'd been taken off the actor, and with bad ids, bad limits, a damaged `next` and another fitter's `next`.
- Odd names, notes and numbers, at and over their limits.
- 100 rounds each of eight designers giving out one garment, eight copies of a keyed write, and notes being added and listed while their garment was cut and their fitter taken off.
- Killing a server during 1,200 keyed notes, restarting it and sending them all again. Each was saved once.
- Four shapes of plan with 50,000 assignments and up to 50,000 cues. The slowest request took about 5 s. Eight designers who renamed a scene at once were all answered within about 2 s.

### Gaps for the owner to decide
- **A fitter can still miss a note on a shared garment.** With a note on the Coat for another fitter's actor, Fay got no items and a `total` of 0, which reads as "no work needed". This is the open question in NOTES.md. If that actor is left with no fitter, nobody's list has the note.
- **A garment's list is slower if it has hidden notes.** The median was 11 ms with none or 10, 14 ms with 100, 15 ms with 1,000 and 47 ms with 50,000. So a fitter could only guess that there are very many. The owner accepted the like for cutting a garment, but NOTES.md doesn't mention this route.
- **The report's earlier pages can go out of date with no warning.** After page 1, a garment on it was swapped for one with the same times, and then the responsible fitter was changed. Page 2 got 200 each time. README.md allows that, and only a very large production has a second page.
- **`already_done` can mean "not saved".** A new measurement under a key that was used for another got that code, and wasn't saved. README.md warns of it.

These were also seen, and are as the owner decided in NOTES.md: a handover is timed cautiously, a write that's under way outlasts its revoked token, a retried request for a token restores a revoked account, and a revoked fitter is still named as responsible.
