# Reviews

## 2027-01-06, of 71e977e

### Bugs
**1. If the first try was refused, a retry can undo what was saved since.** After the example in README.md, hire a second fitter, Gil, and make both Fay and Gil Ann's fitters.

1. Fay sends `DELETE /actors/1/measurements/waist` with `Idempotency-Key: d1` when Ann has no waist measurement, as when Gil has just deleted it too. She gets 404. Suppose that this reply is lost.
2. Gil sends `PUT /actors/1/measurements/waist` with `{"millimeters":710}`, and gets 204.
3. Fay's request is sent again, with the same key.

*The right answer:* Gil's measurement stays. Rule 8 in NOTES.md says that a retry "never undoes what was saved after the first try", and README.md that a repeat gets the first reply or 409 `already_done`. Neither makes an exception for a refusal.

*What it did:* the retry got 204, and Gil's measurement was gone.

It happens to plans too. With the example's Ball and Duel, before the cue, one designer's `{"starts":350}` under a key got 409. A second designer set the cue and saved `{"starts":360}`. The first one's retry then got 204, and the scene started at 350.

This is rare, since a refusal's reply has to be lost, and the plan still has time for every change. The server library documents that a refused write runs again, so the owner may prefer to narrow rule 8.

### What was tried
All of this was on two copies of the built program that shared a database, and found nothing else.
- 12,000 random edits to scenes, garments, assignments and cues. Whether each was refused, the report and its fitters, and the paged lists matched a separate model. So did a garment's notes and `total`, for two fitters with one actor in common.
- A garment's notes as a stranger, as each role and as a fitter who'd been taken off the actor, and with bad ids, bad limits, a damaged `next` and another fitter's `next`.
- Odd names, notes and numbers, at and over their limits.
- 100 rounds each of eight designers giving out one garment, eight copies of a keyed write, and notes being added and listed while their garment was cut and their fitter taken off.
- Killing a server during 1,200 keyed notes, restarting it and sending them all again. Each was saved once.
- Four shapes of plan with 50,000 assignments and up to 50,000 cues. The slowest request took about 5 s. Eight designers who renamed a scene at once were all answered within about 2 s.

### Gaps for the owner to decide
- **A fitter can still miss a note on a shared garment.** With a note on the Coat for another fitter's actor, Fay got no items and a `total` of 0, which reads as "no work needed". This is the open question in NOTES.md. If that actor is left with no fitter, nobody's list has the note.
- **A garment's list is slower if it has hidden notes.** The median was 11 ms with none or 10, 14 ms with 100, 15 ms with 1,000 and 47 ms with 50,000. So a fitter could only guess that there are very many. The owner accepted the like for cutting a garment, but NOTES.md doesn't mention this route.
- **The report's earlier pages can go out of date with no warning.** After page 1, a garment on it was swapped for one with the same times, and then the responsible fitter was changed. Page 2 got 200 each time. README.md allows that, and only a very large production has a second page.
- **`already_done` can mean "not saved".** A new measurement under a key that was used for another got that code, and wasn't saved. README.md warns of it.

These were also seen, and are as the owner decided in NOTES.md: a handover is timed cautiously, a write that's under way outlasts its revoked token, a retried request for a token restores a revoked account, and a revoked fitter is still named as responsible.

## 2027-01-07, of 52cd775

The code is the same as in the review above, and its bug is still there.

### Bugs
**1. After an upgrade, a deleted note's id is used again.** This needs a database from before each actor's notes were numbered apart, so start with a build of 547dbf9. Add Ann, and make Fay her fitter.

1. Fay adds the notes "Raise the hem" and "Mistake", which get the ids 1 and 2. She sends `DELETE /actors/1/notes/2`.
2. Stop that build, and start today's on the same database.
3. Fay adds the note "Let out the waist" for Ann.
4. `DELETE /actors/1/notes/2` is sent again with no key, as from a list that was read before the first delete.

*The right answer:* the new note gets an id above 2, and the second delete gets 404. NOTES.md says that "a deleted note's id isn't used again".

*What it did:* the new note got the id 2. The second delete got 204, and "Let out the waist" was gone.

This is minor. It takes that one upgrade, and an actor whose newest note was deleted before it. A retry under the first delete's `Idempotency-Key` got `already_done`, and deleted nothing.

### What was tried
These are things that the review above doesn't list. They found nothing else.
- Upgrading 25 random productions from 547dbf9, with three copies starting at once. The assignments and reports were the same afterward, each plan could still be edited, and the old build wouldn't start again.
- Cutting the connection to the database about 1,800 times, often at a commit. Each keyed scene and note was saved once, and no refused edit left an assignment or a cue. Each measurement's reply was true, or said that the write may have been done. The log had no note's words and no measurement's value.
- 100,000 requests of 17 kinds from 16 callers on two servers, while tokens were replaced and fitters changed. There was no 5xx and no deadlock, and each assignment's copy of its cue was right at the end.
- Paging measurements one at a time with long and odd names, odd `PATCH` bodies and query strings, two callers with one key, and retries after a token was replaced, a fitter taken off or an account given a new token.
- Plans with 50,000 assignments in one scene, with one garment in 50,000 scenes, and with 50,000 garments and 50,000 scenes that had the longest names. Also refused edits that put one garment on 15,000 actors. Their scenes, garments and actors were loaded by SQL. The slowest request on any large plan, sent by itself, took about 6 s.
- A database of 60 productions, with 900,000 assignments and 300,000 notes. An edit or a report took about 0.1 s. With 30 edits and 30 reports at once on a plan of the largest size, all were answered within about 10 s, and fitters' writes within about 1 s.

### Gaps for the owner to decide
- **A supervisor can put a fitter back without meaning to.** One supervisor read an actor's fitters, and another then took Fay off. The first added a fitter to the list they'd read, and saved it. Fay could read the measurements again, and neither supervisor was warned. The list can only be replaced whole, and `If-Match` is ignored.
- **The list of scenes can skip one that's moved between pages.** With four scenes and `?limit=2`, the last was moved to the top of the show after page 1. Page 2 got 200, and neither page had that scene. The report warns of the like, but this list doesn't. It takes a small `limit`, or over 500 scenes.
- **A misspelled filter is ignored.** `…/assignments?scene=1`, for `scene_id`, got 200 with every scene's assignments, and `?max_spare=5` got a change with 48 s to spare. A misspelled name in a body gets 400.
