# Notes

## Open questions about the spec
None.

## Rules that must always hold
Every rule about time goes by the actors' own entrances and exits.

1. A garment is never on two people at once, even if two designers save at the same moment. One that passes between actors always has the time to come off one and go on the other.
2. An actor always has the time to take off one scene's garments and put on the next one's, between their exit and their next entrance.
3. An actor's entrance and exit lie within their scene, with the entrance first, whatever is edited afterward.
4. A refused write changes nothing in the register.
5. For a day, a retry under the same `Idempotency-Key` never undoes what was saved after the first try, if that try was saved or was refused with 404, 409 or 412. After such a refusal, nothing that the caller sends under that key is saved, or gets `already_done`. Any other failure leaves the key unused, and asking for a new token ignores it.
6. Only an actor's current fitters see that actor's measurements and fitting notes, or can tell how many there are, from any reply.
7. Only designers change a production, and only a supervisor assigns fitters.
8. Saving a list of fitters with `If-Match` never undoes a change made since it was read, even if two supervisors save at once.
9. The quick-change report, over all its pages, has each quick change once, and gives the right time to spare for each.
10. A garment's list has only notes about that garment, and each reads just as it does in its actor's list. If nothing is edited between its pages, they give no note twice, and their items add up to `total`.
11. Once a measurement is saved, its actor has just one figure under that name, however A to Z are capitalized in it.

## Other rules
README.md has the rest.

### Timing a plan
- A change of several garments takes the sum of their times, since an actor handles one at a time. A fitter's help doesn't shorten it.
- A garment that an actor wears in two scenes running stays on and takes no time, unless someone else wears it in between.
- A scene in which an actor has neither a garment nor a cue counts as their time to change. If they have only a cue, all that they wore before comes off before they enter, and all that they wear next goes on after they exit, even if it's the same garment.
- Scenes may overlap, as on a split stage. An actor or a garment may be in two that do, and a garment may pass between actors within one, if the actors' own times allow it. An entrance may be at the same second as the exit before it.
- An actor's appearances, and a garment's, follow each other in order of entrance, whichever scene starts first.
- Garments that pass from one actor to another all come off before any goes on. An actor with several handovers takes off first what's needed soonest, and puts on last what comes free latest, and the wait counts against the handover that's held up.
- Handovers that are due together each allow for the other, and no better order is looked for. If Ann gives Bo a coat that takes 30 s to pass, and gives Cy a hat for the same moment, the coat is taken to wait for the hat, so a gap of 30 s is refused. Even giving Bo a second more can be refused, if he then enters when Cy does.
- An edit with several faults gets `too_large` first, then `no_time_on_stage`, and then the other refusals about time.
- A cue whose numbers are both 0 is kept and listed, and counts toward the limit.

### Accounts and fitters
- Revoking a token doesn't stop a request that's under way. One whose body is held back can still read or write a second or two later, and a write that's waiting for a lock is still saved.
- A fitter whose token is revoked stays an actor's fitter, in the report too, until a supervisor changes the list.
- Once a supervisor has been told that a fitter is off an actor, no write of that fitter's is saved. A read that had already begun may still be answered, with what was there when it began.
- The `ETag` of an actor's fitters goes only by who they are and their order, so it matches again if a change is put back. `If-Match: *` matches any list.

### Measurements and notes
- Only plain spaces are dropped from the ends of a measurement's name, and not others, such as a no-break space. They count toward its 200 characters.
- Any of an actor's current fitters may delete a note, and a note stays when its garment is cut.
- A garment's list has the notes of the caller's actors, whoever wrote them. If there are none of those, the reply is the same as for a garment with no notes. A role other than fitter gets 403 whether or not the garment exists.
- The time that a reply takes needn't be private. Cutting a garment takes about a millisecond longer for each 50 notes about it, and its list is slower if it has very many that the caller can't see.

### Requests
- A list may go stale between its pages. The list of scenes can skip or repeat one that's moved, and the garments and fitters on the report's earlier pages can change with no warning.
- A query's unknown name is refused even if it has no value, and before any fault in the request's other values. If there are several, `field` has the first.
- A refused key's day runs from the refusal, and later tries don't extend it. A request that reaches no route isn't a write, so its 404 leaves the key unused. Under a refused key, a request that's turned away before its body is read still gets its 401, 403 or 413.
