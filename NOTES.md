# Notes

## Open questions
- Are the limits on the cast and on sessions acceptable? The ticket only speaks of limits on the script and on a draft, but rule 22 can't hold if those two grow without end. They're set far above any production that we know of.

## Rules that must always hold
### Recording
1. A line counts as recorded only if its current wording was recorded, by its current actor, and spoken or shouted as it's now marked.
2. Ticking a line from an old screen never covers a rewrite.
3. A line's earlier wordings are never lost or changed.
4. A recording stays as it was ticked until that very version is unticked. Finishing, reopening or resizing its session doesn't touch it.
5. A line that has changed lately is never ticked from the page until the producer has said which version was read.
6. No recording is removed from the page without the producer confirming it.

### Planning
7. Each outstanding line is in exactly one place: one of its actor's upcoming sessions, or the list of what won't fit.
8. No list or tick takes a session over the actor's shouting limit. What has been shouted in it counts, even if those lines are then rewritten or cut.
9. Shouting comes last in every session's list.
10. No session is given more lines than it has time for, and no line is said not to fit while a session has room for it.
11. An actor is never booked in two sessions at once.

### Who may see and do what
12. A visitor sees nothing. Everyone is invited by a producer.
13. An actor sees their own sessions and the list for each, with how its lines have changed, and no other part of the script. They can change nothing but their own account's name and password.
14. A writer sees the whole script, the cast and every session. They add, rewrite and cut lines, but can't book a session, tick a line or change a shouting limit.
15. A producer can do all that a writer can. Only a producer keeps the cast and its limits, books sessions, ticks lines off and invites people.

### IDs and drafts
16. No two lines share an ID, even if they're cut, and whatever its case.
17. Confirming a draft makes exactly the changes that its preview showed, or none at all.
18. A draft never loses a version or a recording, and a line that it rewrites counts as recorded only if that version was.

### Ticking down to a line
19. "Tick down to here" ticks only lines that its question showed and the producer left chosen, and never one below the line that was pressed.
20. The producer is told just how many lines it ticked.

### Pasting
21. No line accounts for more than one row of a paste, whichever of its versions match.

### Size
22. Nothing that the app accepts stops Overview, Script or Sessions from opening. A change that would pass one of the limits in README.md is refused, with nothing saved and a message that names the limit.

## Other rules
### Lines
- Lines are numbered as they're entered, and are planned and read in that order, apart from shouting.
- A line is cut and never deleted, and can be brought back with its recordings. Rewriting a cut line by hand leaves it cut.
- New wording calls for a new recording. So does a new actor, and so does a change between spoken and shouted. A new scene, character name, direction or estimate doesn't.
- Changing a line back to a wording that was recorded makes it recorded again. Space around the wording is ignored.
- A session's list and a line's page mark a rewrite within the wording. If that would call a paragraph removed or added, as when most of a line is rewritten, they show both wordings in full, as "From" and "To".
- A line takes 1 to 3,600 seconds, and is never split between sessions. That's its time in the booth, with all its attempts, so a 30-minute session holds 1,800 of those seconds.
- A paste with no ID heading adds every row or none. It skips a row whose actor, scene, character, wording and delivery match any version of a line that was there before the paste. A sheet that says something twice gives two lines.
- A paste's rows are paired with current versions first, and then with earlier ones. Each time, a row that the line has matched in every detail goes first. After that, rows go in order, and ties go to lines that aren't cut, and then by number.
- A different direction or estimate doesn't make a pasted row a new line. If the script has "Ugh!", a sheet that has only a second "Ugh!", with another direction, adds nothing. A sheet that has both adds the second.
- Quotation marks around the whole of a pasted cell are dropped, and others are kept. A cell can't hold a tab, and a row with more cells than there are headings is refused.

### IDs
- A line may have an ID of 1 to 64 ASCII letters, digits, underscores, hyphens and periods. It's shown as it was entered, and case is ignored in comparing.
- It can be entered with a new line, and changed or cleared on the line's page. That saves no version, and calls for no new recording.
- The script, the line's page and session lists show it, and both searches find it. An actor isn't shown the ID of a line that has since gone to someone else.

### Drafts
- A paste with an ID heading is a draft. A blank, invalid or repeated ID refuses it and names the row, like any other mistake. It may be up to 16 MB, where another paste may be 2 MB.
- A row with a known ID updates that line as an edit by hand would, and the line keeps its own spelling of the ID. A missing Scene, Character or Direction column leaves that detail alone, and a blank cell clears it. A row that changes nothing, or only the space around a detail, saves no version.
- A row with a new ID takes over a line that has none, cut or not, if some version of it has the row's actor, scene, character, wording and delivery, ignoring missing columns. The line gets the ID, and the row then counts as known. Any other row adds a line.
- Matches with current versions are paired first. Among those, and again among earlier versions, rows and lines whose directions match too go first, if there's a Direction column. Space around a direction is ignored. After that, rows go in order, and ties go to lines that aren't cut, and then by number.
- A row is held back if its line is cut, or if it would change the wording, actor or delivery so that all three match an earlier version. It only gives its ID, unless the writer accepts it. Then it updates the line, and brings it back if it's cut.
- "This is these actors' whole part" starts off. It cuts each line that has an ID, belongs to an actor who is named in any row, and has no row.

### A draft's preview
- Nothing is saved until a writer or a producer confirms the preview, which follows their choices. It says so if there's nothing to change.
- It counts and lists the lines to be added, given an ID, changed, cut and held back, with each changed detail's old and new value. An accepted row counts as changed, and no longer as held back.
- A line that's given an ID may be changed or held back too. A row counts as unchanged only if it's in none of the lists.
- It counts and marks the recorded lines that would become outstanding. A cut line isn't one of those, so it's only marked as brought back.
- For each actor who has a line that it would touch, before or after, it says how many of their lines won't fit, before and after.
- An open preview doesn't follow the script. If it would be different at the moment of confirming, apart from what won't fit, nothing is saved, and the writer is told and shown the new one, with the same choices.
- New lines get their numbers when they're saved, so a line that someone else adds meanwhile doesn't stop a draft.

### Sessions
- A session is for one actor, and lasts 1 to 720 minutes. Different actors' sessions may overlap. Times are shown in the reader's time zone.
- A session can't be booked or changed so that it's already over.
- It keeps its list until its end, or until the producer finishes it. Its unticked lines then move on, and reopening it brings them back. So with a minute left it can still list an hour's lines, and none of those is said not to fit.
- Shouting is last in each session, but shouted lines get their places first, since a session's shouting allowance is lost if talk fills it.
- Its room is its length less the estimates of what's been ticked, whatever the clock says.
- Once it has a tick, it can't be canceled and its start can't move.
- The advice on what to book counts the sessions that the shouting needs, or that the time needs at 720 minutes each, if that's more. Since lines aren't split, it may take more, so it says to book "at least" that many.

### Ticks
- A line can't be ticked before its session starts. The producer can start a session early.
- Any of the actor's lines can be ticked, on the list or not, and even past the session's length. So can one that has since been cut or recast. The shouting limit still applies.
- "No longer needed" shows a line that was cut over a day before the session's start only in a search. A line that was cut before the app kept those times counts as cut long ago.
- A line can be ticked after its session, against the limit as it is then.
- A tick has to be of a wording that the line had during the session, or in the day before its start.
- A tick of an old wording is saved as that, and the producer is told. It uses the session's time and shouting, and the line stays outstanding.
- One wording of a line is ticked in at most one session.
- A list points out a line that has changed since it was recorded, or since a day before the session's start. It compares the line with each version that the actor has had in that time. A line that's only new to the list isn't marked.

### Which version was read
- A line has changed lately if the session's actor had another version of it, in wording or delivery, at any time from a day before the session's start to its end. A version that they had in that time counts even if it was recorded.
- Pressing such a line's tick saves nothing, and always asks which version was read, on the list or off it. Every other line takes one press, as do the buttons that tick a particular old version.
- What counts is the script at the time of the press, even if the page hasn't had the change yet. A tick that's already on its way when its line first changes is saved as the wording that was pressed, since there was no other to read.
- The question offers each of those other versions that isn't ticked anywhere, oldest first, and then the current one, marked as current. Each is shown in full, as spoken or shouted, and none is chosen in advance.
- In each older version, the words that differ from the current one are marked, and so is any place where it only lacks some.
- Choosing one ticks it under the rules for ticks, and canceling saves nothing.
- An open question stays as it was asked, whatever happens to its line. So a version that arrives meanwhile is never ticked by an answer meant for another.

### Tick down to here
- While a session is under way, a producer has this button on each unticked line of its list. It isn't printed, it's quieter than the line's own tick, and it's at the other side of the row.
- It's for that line and the unticked ones above it in the same part of the list, as that was shown at the press. So on a shouted line it takes in no spoken one, and it never takes in a line that arrives while it's asking.
- It asks first, showing each line's number and wording in the list's order. All start chosen each time, and the producer can leave any out. Its buttons stay in sight, however many lines there are.
- The question says how many lines are chosen, how long they take, and how much of that is shouting. With none chosen it can't be agreed to. Canceling saves nothing.
- Each chosen line gets an ordinary tick, in the list's order, and they're all saved together. That's so even if a line has been cut or has left the list since the press, or the session has ended.
- It passes over a line that has changed lately, as the script is at the time of saving, and one whose own tick would be refused, such as a shout that no longer fits. It still ticks the rest, and doesn't go on to ask about those.
- The lines that it sends may come to 16 MB, as a draft may.
- Afterward it says how many lines it ticked, which leaves out any that someone else ticked first.
- It gives the numbers of the chosen lines that are still to tick, in a notice that stays until it's dismissed. Those are the ones whose current wording the actor hasn't recorded in any session. For a line that has gone to another actor, it's the wording that was shown.

### Unticking
- Unticking is for mistakes, so it gives the time and the shouting back.
- Every untick, of an old version too, asks first, and names the line's number and wording. Canceling changes nothing.
- For a shout, it says how much shouting is given back. If the session is over the actor's limit as it is at the press, it also warns that the shout may not fit again.

### The cast
- No two actors share a name or an account. A writer or a producer can have a part too.
- A shouting limit is 0 to 7,200 seconds. It's for a session and not a day, so two sessions on one day each get the whole limit, even if one starts as the other ends.
- The producer may always lower a limit, even below what has been shouted in a session. What was shouted stays on record, and that session gets no more shouting.
- An actor can be removed only if they have no lines, even cut ones, and no sessions.
