# Notes

## Open questions about the spec
None. The earlier ones are at the end, as the owner decided them.

## Rules that must always hold
Every rule about time goes by the actors' own entrances and exits.

1. A garment is never on two people at once, even if two designers save at the same moment.
2. An actor always has the time to take off one scene's garments and put on the next one's, between their exit and their next entrance.
3. A garment that passes between actors always has the time to come off one and go on the other.
4. A refused write changes nothing in the register, cues included, and after a 404, 409 or 412 neither does its retry, within rule 8's limits.
5. Only an actor's current fitters see that actor's measurements and fitting notes, or can tell how many there are, from any reply.
6. Only designers change a production, and only a supervisor assigns fitters.
7. The quick-change report, over all its pages, has each quick change once, and gives the right time to spare for each.
8. For a day, a retry under the same `Idempotency-Key` never undoes what was saved after the first try, if that try was saved or was refused with 404, 409 or 412. After such a refusal, nothing that the caller sends under that key is saved, or gets `already_done`. Any other failure leaves the key unused, and asking for a new token ignores it.
9. An actor's entrance and exit lie within their scene, with the entrance first, whatever is edited afterward.
10. A note is listed only under the garment that it's about, and reads just as it does in its actor's list.
11. If nothing is edited between the pages of a garment's notes, they give no note twice, and their items add up to `total`.
12. Saving a list of fitters with `If-Match` never undoes a change made since it was read, even if two supervisors save at once.
13. Once a measurement is saved, its actor has just one figure under that name, however A to Z are capitalized in it.

## Other rules
- A garment that an actor wears in two scenes running stays on and takes no time, unless someone else wears it in between.
- Scenes may overlap, as on a split stage, and an actor or a garment may be in two that do, or a garment may pass between actors within one, if the actors' own times allow it. An entrance may be at the same second as the exit before it.
- Garments that pass from one actor to another all come off before any goes on. An actor with several handovers takes off first what's needed soonest, and puts on last what comes free latest, and the wait counts against the handover that's held up. Handovers that are due together each allow for the other.
- An actor is in a scene if they have a garment or a cue in it. If they have only a cue, all that they wore before comes off before they enter, and all that they wear next goes on after they exit, even if it's the same garment.
- An actor's appearances, and a garment's, follow each other in order of entrance, whichever scene starts first.
- Removing an assignment, cutting a scene or a garment, and changing a garment's times are checked like any other edit, and so is clearing a cue. An actor whose last garment in a scene is taken away is still on stage if they have a cue there.
- An edit with several faults gets `too_large` first, then `no_time_on_stage`, and then the other refusals about time.
- A cue whose numbers are both 0 is kept and listed, and counts toward the limit.
- Only plain spaces are dropped from the ends of a measurement's name, and not others, such as a no-break space. They count toward its 200 characters. A name that an older build saved with such spaces is listed with them until it's next saved.
- Fitting notes are as private as measurements, since they often quote one. Any of the actor's current fitters may delete a note, and a note stays when its garment is cut.
- Any fitter may ask for a garment's notes, and gets those of the actors whom they now fit, whoever wrote them. If there are none of those, the reply is the same as for a garment with no notes. Another role gets 403 whether or not the garment exists.
- Each actor's notes are numbered from 1, so an id says nothing of another actor's. A deleted note's id isn't used again, except across the one upgrade from when all actors shared one numbering. The notes from then keep their ids, and each actor goes on from their highest remaining id, or starts at 1 if they have none. So a higher id that was deleted before that upgrade can come back.
- A refused key's day runs from the refusal, and later tries don't extend it. A request that reaches no route isn't a write, so its 404 leaves the key unused. Under a refused key, a request that's turned away before its body is read still gets its 401, 403 or 413.
- A query's unknown name is refused even if it has no value, and before any fault in the request's other values. If there are several, `field` has the first.
- The `ETag` of an actor's fitters goes only by who they are and their order, so it matches again if a change is put back. `If-Match: *` matches any list.
- Once a supervisor has been told that a fitter is off an actor, no write of that fitter's is saved. A read that had already begun may still be answered, with what was there when it began.

### Decided by the owner
- **Who hands out tokens?** Whoever issues a fitter's token can sign in as that fitter, so a supervisor who did would be able to read measurements. Accounts therefore belong to an administrator, who holds `ADMIN_TOKEN` and can do nothing else. The administrator has to be trusted, as whoever runs the database does.
- **Is a garment shared between productions?** Scene times are seconds from the top of the show, since a production plays many nights. So a garment belongs to one production, and nothing notices one coat that's registered in two productions which play on the same night.
- **Who is "the responsible fitter" of an actor who has several?** The first in the supervisor's list.
- **Which scenes are "nearby"?** Those whose change has at most five minutes to spare, unless the query gives another limit. Going by the gap alone would hide a nine-minute change in a ten-minute gap.
- **How long does a change of several garments take?** The sum of their times, since an actor handles one garment at a time. A fitter's help doesn't shorten it.
- **Should handovers be allowed whenever some order of them would work?** They're timed cautiously instead. If Ann gives Bo a coat that takes 30 s to pass, and gives Cy a hat for the same moment, the coat is taken to wait for the hat. So a 30 s gap is refused though it could be done, and even giving Bo a second more can be refused, if he then enters when Cy does. Searching for the best order would accept more, but the report would then have to tell the actors that order.
- **Can an actor be on stage with no garment from the register?** Yes, if they have a cue in that scene. With neither a cue nor a garment they aren't in it, and it counts as time to change.
- **Does revoking a token have to stop a request that's under way?** It doesn't. One whose body is held back can still read or write a second or two later, and a write that's waiting for a lock is still saved. Taking a fitter off an actor has no such gap. Closing it would have every request check its token again, under a lock.
- **Should a retried request for a new token make another?** It does, since the first isn't stored and may have been lost. So a retry that arrives late ends a token that was issued since, or gives one to an account that was revoked since. Refusing it would leave the administrator to ask again under a new key.
- **Should a fitter whose token is revoked still be named as responsible?** They stay an actor's fitter, in the report too, until a supervisor changes the list. Otherwise a lost token would change who's responsible.
- **Does the time that a reply takes have to be private?** Cutting a garment takes about a millisecond longer for each 50 notes about it, so a designer might guess that it has many. That shows no measurement, and no note's actor or words. A garment's list is also slower if it has very many notes that the caller can't see, and that needn't be private.
- **Should a garment's list have the notes of actors whom the caller doesn't fit?** No. The list and its `total` only cover the caller's own actors, with no sign that there are others. So a fitter can miss a note on a shared garment, unless a supervisor makes them a fitter of each actor it was fitted on.
- **May a list go stale between pages?** The list of scenes may, so it can skip or repeat one that's moved. So may the garments and fitters on the report's earlier pages.
