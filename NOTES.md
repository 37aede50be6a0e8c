# Notes

## Open questions
The brief leaves these open. Each says what the app does for now.

- **Does "putting shouting last" mean last in each session, or last in line for a place?** It's taken to mean last in each session. Shouted lines get their places first, since a session's shouting allowance is lost if talk fills it.
- **Is the shouting limit for a session or for a day?** It's for a session, so two sessions on one day each get the whole limit, even if one starts as the other ends.
- **What if a limit is lowered below what has already been shouted in a session?** The producer may always lower it, since it protects a voice. What was shouted stays on record, and that session gets no more shouting.
- **Is new wording the only change that calls for a new recording?** No. So does a new actor, and so does a change between spoken and shouted. A new scene, character name, direction or estimate doesn't.
- **Are a line's seconds its length in the game, or its time in the booth?** They're its time in the booth, with all its attempts, so a 30-minute session holds 1,800 of them.
- **Should every tick of a lately changed line ask first?** It's stopped only if the change came while the row was on screen. Even then it isn't if the change came with the answer to another tick, moved the line onto or off the list, or was ten minutes old when another line was ticked. The tick is then of the new wording, which the row shows as changed.
- **Should unticking ask first?** It doesn't, so if two producers press one line's tick a moment apart, the second takes it back. A shout that's unticked can't be ticked again if it no longer fits the limit.
- **Should a session that's running late give up its lines?** It keeps them until it ends, so with a minute left it can still list an hour's, and none of those is said not to fit.
- **Does a different direction or estimate make a pasted row a new line?** No. If the script has "Ugh!", a sheet that has only a second "Ugh!", with another direction, adds nothing. A sheet that has both adds the second.
- **Should a list mark a line that's newly on it?** It marks only changes to a line that the actor already had.

## Rules that must always hold
### Recording
1. A line counts as recorded only if its current wording was recorded, by its current actor, and spoken or shouted as it's now marked.
2. Ticking a line from an old screen never covers a rewrite.
3. A line's earlier wordings are never lost or changed.
4. A recording stays as it was ticked until that very version is unticked. Finishing, reopening or resizing its session doesn't touch it.

### Planning
5. Each outstanding line is in exactly one place: one of its actor's upcoming sessions, or the list of what won't fit.
6. No list or tick takes a session over the actor's shouting limit. What has been shouted in it counts, even if those lines are then rewritten or cut.
7. Shouting comes last in every session's list.
8. No session is given more lines than it has time for, and no line is said not to fit while a session has room for it.
9. An actor is never booked in two sessions at once.

### Who may see and do what
10. A visitor sees nothing. Everyone is invited by a producer.
11. An actor sees their own sessions and the list for each, with how its lines have changed, and no other part of the script. They can change nothing but their own account's name and password.
12. A writer sees the whole script, the cast and every session. They add, rewrite and cut lines, but can't book a session, tick a line or change a shouting limit.
13. A producer can do all that a writer can. Only a producer keeps the cast and its limits, books sessions, ticks lines off and invites people.

## Other rules
### Lines
- Lines are numbered as they're entered, and are planned and read in that order, apart from shouting.
- A line is cut and never deleted, and can be brought back with its recordings. Rewriting a cut line leaves it cut.
- Changing a line back to a wording that was recorded makes it recorded again. Space around the wording is ignored.
- A line takes 1 to 3,600 seconds, and is never split between sessions.
- Pasting adds every row or none. It skips a row whose actor, scene, character, wording and delivery match any version of a line that was there before the paste. Each line accounts for just one such row, so a sheet that says something twice gives two lines.
- Quotation marks around the whole of a pasted cell are dropped, and others are kept. A cell can't hold a tab, and a row with more cells than there are headings is refused.

### Sessions
- A session is for one actor, and lasts 1 to 720 minutes. Different actors' sessions may overlap. Times are shown in the reader's time zone.
- A session can't be booked or changed so that it's already over.
- It keeps its list until its end, or until the producer finishes it. Its unticked lines then move on, and reopening it brings them back.
- Its room is its length less the estimates of what's been ticked, whatever the clock says.
- Once it has a tick, it can't be canceled and its start can't move.
- The advice on what to book counts the sessions that the shouting needs, or that the time needs at 720 minutes each, if that's more. That's the least that could do, and since lines aren't split, it may take more.

### Ticks
- A line can't be ticked before its session starts. The producer can start a session early.
- Any of the actor's lines can be ticked, on the list or not, and even past the session's length. So can one that has since been cut or recast. The shouting limit still applies.
- A line can be ticked after its session, against the limit as it is then.
- A tick has to be of a wording that the line had during the session, or in the day before its start.
- A tick of an old wording is saved as that, and the producer is told. It uses the session's time and shouting, and the line stays outstanding.
- If a line changes while it's on the producer's screen, their next tick of it is stopped once. The open questions give the exceptions.
- One wording of a line is ticked in at most one session.
- Unticking is for mistakes, so it gives the time and the shouting back.
- A list points out a line that has changed since it was recorded, or since a day before the session's start. It compares the line with each version that the actor has had in that time.

### The cast
- No two actors share a name or an account. A writer or a producer can have a part too.
- A shouting limit is 0 to 7,200 seconds.
- An actor can be removed only if they have no lines, even cut ones, and no sessions.
