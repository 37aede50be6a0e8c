# Notes

## Open questions
The brief leaves these open. Each says what the app does for now.

- **Does "putting shouting last" mean last in each session, or last in line for a place?** It's taken to mean last in each session. Shouted lines get their places first, since a session's shouting allowance is lost if talk fills it.
- **Is the shouting limit for a session or for a day?** It's for a session, so two sessions on one day each get the whole limit.
- **What if a limit is lowered below what has already been shouted in a session?** The producer may always lower it, since it protects a voice. What was shouted stays on record, and that session gets no more shouting.
- **Is new wording the only change that calls for a new recording?** No. So does a new actor, and so does a change between spoken and shouted. A new scene, character name, direction or estimate doesn't.
- **Are a line's seconds its length in the game, or its time in the booth?** They're its time in the booth, with all its attempts, so a 30-minute session holds 1,800 of them.

## Rules that must always hold
### Recording
1. A line counts as recorded only if its current wording was recorded, by its current actor, and spoken or shouted as it's now marked.
2. Ticking a line from an old screen never covers a rewrite.
3. A line's earlier wordings are never lost or changed.

### Planning
4. Each outstanding line is in exactly one place: one of its actor's upcoming sessions, or the list of what won't fit.
5. No session exceeds the actor's shouting limit. What has been shouted in it counts, even if those lines are then rewritten or cut.
6. Shouting comes last in every session's list.
7. No session is given more lines than it has time for, and no line is said not to fit while a session has room for it.
8. An actor is never booked in two sessions at once.

### Who may see and do what
9. A visitor sees nothing. Everyone is invited by a producer.
10. An actor sees their own sessions and the list for each, and no other part of the script. They can change nothing but their password.
11. A writer sees the whole script, the cast and every session. They add, rewrite and cut lines, but can't book a session, tick a line or change a shouting limit.
12. A producer can do all that a writer can. Only a producer keeps the cast and its limits, books sessions, ticks lines off and invites people.
