# Notes

## Rules that must always hold
### Recording
1. A line counts as recorded only if its current *reading* was: its wording, its actor, and whether it's spoken or shouted. So a change to any of those three calls for a new recording, by hand or by a draft, and changing back to a recorded reading makes the line recorded again. A new scene, character name, direction, estimate or ID calls for none.
2. Ticking a line from an old screen never covers a rewrite.
3. A line's earlier versions are never lost or changed. A line is cut and never deleted, and can be brought back with its recordings.
4. A recording stays as it was ticked until that very reading is unticked. No draft touches it, and nor does finishing, reopening or resizing its session.
5. A line that has *changed lately* (see Ticks) is never ticked from the page until the producer has said which version was read.
6. No recording is removed from the page without the producer confirming it.
7. "Tick down to here" ticks only lines that its question showed and the producer left chosen, and never one below the line that was pressed. The producer is told just how many it ticked.

### Planning
8. Each outstanding line is in exactly one place: one of its actor's upcoming sessions, or the list of what won't fit.
9. No list or tick takes a session over the actor's shouting limit. What has been shouted in it counts, even if those lines are then rewritten or cut.
10. Shouting comes last in every session's list.
11. No session is given more lines than it has time for, and no line is said not to fit while a session has room for it.
12. An actor is never booked in two sessions at once.

### Who may see and do what
13. A visitor sees nothing, and can't join. Everyone is invited by a producer.
14. An actor sees their own sessions and the list for each, with how its lines have changed, and no other part of the script. They can change nothing but their own account's name and password.
15. A writer sees the whole script, the cast and every session, and adds, rewrites and cuts lines.
16. A producer can do all that a writer can. Only a producer keeps the cast and its limits, books sessions, ticks lines off and invites people.

### The script
17. No two lines share an ID, even if they're cut, and whatever its case.
18. Confirming a draft makes exactly the changes that its preview showed, or none at all.
19. No line accounts for more than one row of a paste, whichever of its versions match.
20. Nothing that the app accepts stops Overview, Script or Sessions from opening. That's what the limits in README.md are for.

## Other rules
### Lines
- Lines are numbered as they're saved, and are planned and read in that order, apart from shouting.
- A line takes 1 to 3,600 seconds, and is never split between sessions. That's its time in the booth, with all its attempts, so a 30-minute session holds 1,800 of those seconds.
- Space around a wording is ignored.
- Rewriting a cut line by hand leaves it cut.
- A session's list and a line's page mark a rewrite within the wording. If that would call a paragraph removed or added, as when most of a line is rewritten, they show both wordings in full, as "From" and "To".

### IDs
- A line may have an ID of 1 to 64 ASCII letters, digits, underscores, hyphens and periods. It's shown as it was entered.
- It can be entered with a new line, and changed or cleared on the line's page, which saves no version.
- The script, the line's page and session lists show it, and both searches find it. An actor isn't shown the ID of a line that has since gone to someone else.

### Pastes and drafts
- A mistake in any row refuses them all, and is named by its row in the spreadsheet. Blank rows are skipped. A row with more cells than there are headings is a mistake, and so is a draft's blank, invalid or repeated ID.
- Quotation marks around the whole of a cell are dropped, and others are kept. A cell can't hold a tab.
- A row is *like* a line if some version of the line has the row's reading, scene and character. A draft ignores a missing column in this, and a plain paste takes it as blank.
- Rows are paired with the lines that they're like: by current versions first, and then by earlier ones. Each time, the closest matches go first. After that, rows go in order, and ties go to lines that aren't cut, and then by number.
- In a plain paste, the closest match is a row that the line has matched in every detail. In a draft with a Direction column, it's one whose direction matches too, apart from the space around it.
- A plain paste skips each row that's paired, and adds the rest. So two rows that say the same give two lines. But if the script has "Ugh!", a paste of only a second "Ugh!", with another direction or estimate, adds nothing.

### What a draft does
- A row with a known ID, in any case, updates that line as an edit by hand would, and the line keeps its own spelling of the ID. A missing Scene, Character or Direction column leaves that detail alone, and a blank cell clears it. A row that changes nothing, or only the space around a detail, saves no version.
- A row with a new ID is paired only with a line that has none, cut or not. That line gets the ID, and the row then counts as known. Any other row adds a line.
- A row is held back if its line is cut, or if it would change the line back to an earlier reading. It only gives its ID, unless the writer accepts it. Then it updates the line, and brings it back if it's cut.
- "This is these actors' whole part" starts off. It cuts each line that has an ID, belongs to an actor who is named in any row, and has no row.

### A draft's preview
- It follows the writer's choices, and says so if there's nothing to change.
- It counts and lists the lines to be added, given an ID, changed, cut and held back, with each changed detail's old and new value. An accepted row counts as changed, and no longer as held back. A line that's given an ID may be changed or held back too, and a row counts as unchanged only if it's in none of the lists.
- It counts and marks the recorded lines that would become outstanding. A cut line isn't one of those, so it's only marked as brought back.
- For each actor who has a line that it would touch, before or after, it says how many of their lines won't fit, before and after.
- An open preview doesn't follow the script. If it would be different at the moment of confirming, nothing is saved, and the writer is told and shown the new one, with the same choices. A change to what won't fit doesn't count, and nor does one to the numbers that its new lines will get.

### Sessions
- A session is for one actor, and lasts 1 to 720 minutes. Different actors' sessions may overlap. Times are shown in the reader's time zone.
- It can't be booked or changed so that it's already over. The producer can start it early.
- It keeps its list until its end, or until the producer finishes it. Its unticked lines then move on, and reopening it brings them back.
- Its room is its length less the estimates of what's been ticked, whatever the clock says. So with a minute left it can still list an hour's lines.
- Shouted lines get their places first, though they're read last, since a session's shouting allowance is lost if talk fills it.
- Once it has a tick, it can't be canceled and its start can't move.
- The advice on what to book counts the sessions that the shouting needs, or that the time needs at 720 minutes each, if that's more. Since lines aren't split, it may take more, so it says to book "at least" that many.

### Ticks
- A session's *window* runs from a day before its start to its end, since a list may have been printed or learned the day before. Its actor *may have read* each reading that a line had for them in that time. The line has *changed lately* if one of those isn't its current reading, even one that has been recorded.
- Once a session has started, and even after it's over, any reading that its actor may have read can be ticked in it, unless it's ticked in another. That's so on the list or off it, past the session's length, and for a line that has since been cut or recast. A shout has to fit the limit as it is at the tick.
- A tick of an old reading is saved as that. It uses the session's time and shouting, and the line stays outstanding. The producer is told, unless they ticked it under "No longer needed", which already says so.
- A list points out a line that has changed lately, or since it was recorded, and compares it with each of those other readings. A line that's only new to the list isn't marked.
- "No longer needed" shows a line that was cut before the window only in a search. So it does for a line that was cut before the app kept those times.

### Which version was read
- Pressing the tick of a line that has changed lately saves nothing, and asks this, on the list or off it. Any other tick takes one press, even that of a particular old version.
- What counts is the script at the time of the press, even if the page hasn't had the change yet. A tick that's already on its way when its line first changes is saved as the reading that was pressed, since there was no other to read.
- The question offers each other reading that the actor may have read and that isn't ticked anywhere, oldest first, and then the current one, marked as current. Each is shown in full, as spoken or shouted, and none is chosen in advance. Choosing one ticks it, and canceling saves nothing.
- In each older version, the words that differ from the current one are marked, and so is any place where it only lacks some.
- An open question stays as it was asked, whatever happens to its line. So a version that arrives meanwhile is never ticked by an answer meant for another.

### Tick down to here
- While a session is under way, a producer has this button on each unticked line of its list. It isn't printed, it's quieter than the line's own tick, and it's at the other side of the row.
- It's for that line and the unticked ones above it in the same part of the list, as that was shown at the press. So on a shouted line it takes in no spoken one, and it never takes in a line that arrives while it's asking.
- Its question shows each line's number and wording in the list's order. All start chosen each time, and the producer can leave any out. It says how many are chosen, how long they take, and how much of that is shouting. Its buttons stay in sight, however many lines there are. With none chosen it can't be agreed to, and canceling saves nothing.
- Each chosen line gets an ordinary tick, in the list's order, and they're all saved together. That's so even if a line has been cut or has left the list since the press, or the session has ended.
- It passes over a line that has changed lately, as the script is at the time of saving, and one whose own tick would be refused, such as a shout that no longer fits. It still ticks the rest, and doesn't go on to ask about those.
- The lines that it sends may come to 16 MB.
- Its count of the lines that it ticked leaves out any that someone else ticked first.
- It gives the numbers of the chosen lines that are still to tick, in a notice that stays until it's dismissed. Those are the ones whose current reading the actor hasn't recorded in any session. For a line that has gone to another actor, it's the reading that was shown.

### Unticking
- Unticking is for mistakes, so it gives the time and the shouting back.
- Its question names the line's number and wording, for an old version too. For a shout, it says how much shouting is given back. If the session is over the actor's limit as it is at the press, it also warns that the shout may not fit again.

### The cast
- No two actors share a name or an account. A writer or a producer can have a part too.
- A shouting limit is 0 to 7,200 seconds. It's for a session and not a day, so two sessions on one day each get the whole limit, even if one starts as the other ends.
- The producer may always lower a limit, even below what has been shouted in a session. What was shouted stays on record, and that session gets no more shouting.
- An actor can be removed only if they have no lines, even cut ones, and no sessions.
