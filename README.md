# Voice Sessions

A recording planner for a video game whose script keeps changing. It tracks which lines still need recording, and rations each actor's shouting.

- **Writers** enter lines, or paste them from a spreadsheet, and go on rewriting them. A recorded line that's rewritten becomes a retake. A sheet with the game's line IDs is a new draft, which updates those lines once its preview is confirmed.
- **The producer** keeps the cast, books sessions and ticks off lines. Ticking a line that has changed lately asks which version was read, and unticking asks first. "Tick down to here" catches up on the spoken or the shouted part of a list in one go. It shows those lines first, so that any can be left out, and afterward names any that need their own press. Each session fills itself, with shouting last. An actor's page shows what won't fit, why not, and what to book.
- **Actors** see the list for each of their own sessions, on a phone or on paper, with what has changed marked in it.

[NOTES.md](NOTES.md) has the rules.

## Limits
A change that would pass one of these is refused, with nothing saved and a message that names the limit. A paste or a draft is refused at its preview.

| What | At most |
|-|-|
| The script's lines, counting cut ones | 250,000 |
| Its history, counting every version of every line | 300 MB |
| One draft | 150,000 rows, and 16 MB of cells |
| The lines that one draft adds, changes, cuts, holds back or gives an ID, with all their versions | 80 MB |
| A paste with no ID column | 2 MB of cells |
| The lines that one "Tick down to here" sends | 16 MB |
| The cast | 2,000 actors |
| Sessions, counting past ones | 20,000, and 1,000 for one actor |

A version counts as the bytes of its wording, scene, character and direction, plus 100. So 20,000 lines of the usual length have room for some 70 rewrites each, and can be brought in as one draft for about the first 18. After that, bring in a few parts at a time. History is never removed, so a script that reaches 300 MB takes no more lines or rewrites, though its lines can still be cut and recorded. Data that an earlier release saved opens even if it's past a limit.

The server holds all of this in memory. It needs about 400 MB for 20,000 lines of 32 versions each, and should have 4 GB to reach the limits. The limits keep Overview, Script and Sessions open. An actor's page and a session's page copy more, so their lists could still be too large to fetch if most of a script at the limits were one actor's.

**"Tick down to here"** goes by the list on the screen, and the app can't know what's on paper. So it's for the producer to check its question against the paper, for three things:
- Lines that have joined the list. Leave those out, or they count as recorded and are never planned again.
- Shouts that have left it. Tick those from below the list, or they don't count toward the actor's limit.
- Rewrites from over a day before the session. Those aren't marked or passed over, so leave a line out if its wording isn't the paper's.

**A paste with no IDs** pairs its rows with the lines' current versions first, and then with earlier ones, and doesn't search for the pairing that skips the most. So it may add a row that another pairing would skip. If line 1 went from "Ugh!" to "Argh!", and line 2 from "Argh!" to "Oof!", the old sheet adds "Ugh!" again.

## Starting it
    ADMIN_EMAIL=you@example.com ADMIN_PASSWORD=a-long-password stet run --watch

Open http://127.0.0.1:8081 and sign in with those, as the first producer. Add an actor, add some lines under Script, and book a session. Invite writers under People, and each actor from their own page. With no mail settings, the invitations are printed. It needs Node 22.15 or later.

Nobody can join uninvited, so a server that has never had those two settings starts, but has nobody to let in. Any producer can demote or disable another.

    stet test     # runs the tests, and with --scripts also the built server
    stet prove    # proves the claims
    stet accept   # records the saved types, after they change

## What's proved
The proofs are about calls that return, and not about a panic. They take Stet's store, its sign-in and the way it runs a page on trust. They go by the writers' estimates and the producer's ticks. So a shout that nobody ticks isn't counted, and a line that's ticked counts as recorded even if nobody read it.

A line has *changed lately* if its wording, actor or delivery is now different from a version that the session's actor had during the session, or in the day before it. A line that's only new to the list doesn't count, and nor does one that was last rewritten before that day. So the proofs don't say that a tick matches a printed list.

**Of the schedule that every screen is drawn from** (src/schedule.stet, progress.stet and planner.stet):
- It's made from the actor's saved limit and all of their saved lines and sessions, at the time that it's given.
- A line that isn't cut counts as recorded exactly when one of those sessions has a recording of its current wording, by its current actor, spoken or shouted as it's now marked. Otherwise it's a retake exactly when they have some other recording of it.
- Each outstanding line is in exactly one session's list or else among those that won't fit, and no other line is in either.
- A list never takes a session past its length or the shouting limit, counting what's been recorded there. Its shouted lines come last.
- A session that's over gets no lines, and a line is left out only if none of the actor's other sessions has room for it.

**Of a session's list, as the server sends it** (src/run_sheet.stet):
- It's sent to a writer, a producer or that actor's own account, and to nobody else.
- Its unticked lines are the ones that the schedule gives that session at that moment, with the shouted ones in a part of their own. Reading them all won't take the actor over their limit.
- Each of the session's recordings is on it, and shows as ticked only if the line isn't cut and still has that wording, actor and delivery. It has no other lines.
- Two lists that one person reads at one moment never ask for the same line.

**Of every change that the server can make,** including any that's added later (src/state.stet):
- No tick takes a session over the actor's shouting limit.
- A tick is in a session that has started. It's of a version that the line had, for that actor, during the session or in the day before it. That version isn't ticked in another of their sessions.
- A recording is never altered. Recordings are taken back one at a time, and never by changing a session's time or finishing it. A session that has any can't be canceled, and keeps its actor and its start.
- No saved version of a line is lost or changed, and a rewrite never cuts a line, or brings back one that has no ID.
- Only a producer changes the cast, the sessions or the ticks, and only a writer or a producer changes the script.
- Each line and session belongs to someone in the cast, and no actor is in two sessions at once. That's true of a new server, and no change can make it false.

**Of particular changes** (src/ticks.stet, bookings.stet and script.stet):
- The server accepts a tick exactly when the rules under "Ticks" in NOTES.md allow it. It records only the wording that it's sent, with the latest estimate for that. So a tick of an old wording never covers a rewrite.
- An untick takes back only a recording of the wording, actor and delivery that it's given.
- Booking, moving, starting, finishing or canceling a session changes no other row, and none of its recordings. The check of a new time refuses it only if the session would be over, would overlap another of the actor's, or is for nobody in the cast.
- Adding, rewriting or cutting a line changes no other row, and a new version or a cut is dated when it's saved. A rewrite by hand keeps the line's ID, and leaves a cut line cut. Changing an ID changes nothing else.

**Of "Tick down to here"** (src/catching_up.stet and site/src/tick_down.stet):
- Given a list and a line on it, the page picks exactly the unticked lines from the top of that line's part down to it. That it starts from the list on the screen and the line that was pressed, that the question shows those lines, and that a yes sends just the ones left chosen, is only tested.
- The server adds only recordings of the lines that it's sent, once each and as they read now, and changes nothing else. None is of a line that has changed lately.
- It leaves a line unticked only if that has changed lately, or if its own tick would be refused. Once the session has started, it accepts any request from a producer for lines that exist, within the limits on size.
- Its reply says just how many recordings it added, and which of the lines sent the actor has yet to record. What the question and the notice say is only tested.

**Of a draft that's confirmed** (src/drafts.stet, draft_plan.stet and draft_preview.stet):
- The server works out the preview again, and saves the draft only if that has the same fingerprint (a SHA-256) as the one that the page sent. That any difference in the lists or counts changes the fingerprint is only tested.
- The lines that it adds, gives an ID, changes and cuts are exactly the ones that this preview lists for each, and each changed line gets the wording that's listed. A line gets a new version only if its details change. Nothing else is touched, so no recording is.
- It never changes or clears an ID. It only cuts a line that has one, and only if the draft is marked as the whole part.
- Unless the writer accepts the row, it never rewrites or brings back a cut line, or returns a line to an earlier version. That means the same wording, actor and delivery, all three.
- Which line a row belongs to, what its cells ask for and whose lines a whole part cuts are only tested. So is the rest of the preview, such as the actors, the lengths and which recorded lines would become outstanding.

**Of the questions that the producer is asked** (src/ticks.stet, site/src/ticking.stet and app.stet):
- Whenever the server says whether a line has changed lately, it's right. Its question then offers the current version, and each other one that the actor had in that time and hasn't recorded.
- No version that could be newly ticked is left out, so a line only takes one press if its current version is the only such one.
- The page's code for a one-press tick saves nothing until the server has said that the line hasn't changed lately. That a line's button uses that code, and that an answer ticks the version that was chosen, are only tested.
- No code in the page unticks anything until a question has been answered with yes. What the question says is only tested.

**Of who can read a saved line or session** (src/access.stet):
- The function that opens one does so only for a writer, a producer or that actor's own account. The store's rules and its indexes can also read them. The indexes of IDs and of sizes do, and the proof wouldn't notice if new code read a line that way.

## What's checked, or only tested
The store checks on every change that only a producer sets someone else's name, that no two actors share a name or an account, that no two lines share an ID, and that the script, the cast and the sessions don't grow past their limits. When a new release starts, it checks the rows that are already saved for clashing sessions and for work that belongs to nobody. The other rules of the store are about changes, so they say nothing of older rows.

The rest is only tested. That includes:
- Which lines go in which session, and in what order.
- All that's sent besides the lines of a session's list: their IDs, the totals, the script's table, a line's history, the notes on what a line used to say, the reasons why a line won't fit and the advice on what to book. Those screens get the right statuses only if they pass on the schedule's, and give it the right time.
- That a session's list and "No longer needed" offer every version that the actor may have read, with old cuts only in a search, that a tick or an untick carries the wording that was on their screen, and everything else in the page.
- That changes other than a tick are accepted when they're valid, and that an edit saves what was typed.
- That an actor learns nothing of another's work, or of their own lines that are on no list, from any reply or refusal (src/access.tests). Lines are numbered across the whole script, so the gaps do show roughly how long it is.
- Accounts, and which rows a paste skips. A row that's paired is proved to have a line of its own (src/pairing.stet), but not that it's the right line.
- That every row of a table can be reached (src/tables.tests).
- That Overview, Script and Sessions open after 32 drafts of 20,000 lines (test/long_history.py), with 250,000 lines (test/full_script.py), and at each limit, in the worst shapes that we could think of (slow/at_the_limits.py, which `stet test` doesn't run).
- Races, lost replies, crashes and restarts (src/together.tests), and a script of 20,000 lines with two drafts of it, and a list of 14,000 that's ticked at once (test/large_script.py).

src/stories.tests plays generated stories on the real server and in a plain model, src/notebook.tests and noted_drafts.tests. They write, paste, rewrite, cut and bring back lines, change IDs, preview and confirm drafts, book, move, start, finish and cancel sessions, tick, tick down to a line, untick, change limits and wait. A step has to be refused just when the model refuses it, and for its reason. After each one, the lists, totals, statuses, histories and questions about versions have to match the model's, as a producer, a writer and an actor see them, and so does each preview. A story has two actors and lasts well under a day.

The planner takes lines in order, and doesn't search for the tightest packing. So a different arrangement might sometimes fit one more. Nothing tests how a list prints, except that "Tick down to here" doesn't.

## The code
Start at src/saved/, which has the three kinds of row, and src/state.stet, which has the rules for saving them, with the limits in share/limits.stet. No plan is saved: src/schedule.stet works it out for each query. src/access.stet says who may do what. The files that end in _claims.stet are only for proofs. The page is in site/src/, and src/sample.tests sets up a production to take pictures of.

The page uses Stet's look, data_table, diff_view, dialog, menus, tabs, toasts, avatar and icons. It leaves these:
- sortable, since the planner decides the order, and combobox, since a plain select is enough for a cast.
- data_table's grid, since an edit in place would skip the warning that a rewrite undoes a recording. A session's list isn't a table either, since it's read aloud as a script. Nor are the lines in the question that "Tick down to here" asks, which all have to be there to check, and not in pages.
- diff_view for the question about versions and a draft's preview, since it runs two wordings together, and those show each in full. It's also left for a line that's mostly rewritten, which it would label as a paragraph removed.
- dialog's ready-made `confirm` for "Tick down to here", since it's withdrawn if the button goes, as when the session ends.
- data_table's clipboard_text, since it takes a script's own quotation marks for a spreadsheet's.
- uploads, since cells are pasted, and tooltips and shortcuts, since nothing is hidden behind a hover or a key.

## Putting it online
Stet's pages are experimental.

For a hosting service, run `stet release --verify --target x86_64-linux-gnu` and then `stet deploy docker`, which adds a Dockerfile and out/backup. Ship everything in out/, and give it these settings. `stet doc DEPLOY BACKUPS` has the rest.
- HOST=0.0.0.0 serves other machines, and PORT is 8080 by default. HOSTS lists the names that people call it by, separated by commas, such as notes.example.com or a router's nas.lan or nas.fritz.box. The server refuses any other, apart from an address or a local name such as localhost.
- STET_BEHIND_PROXY=https says that a proxy in front of it handles TLS. With no proxy, as on a local network, set it to `none`. Passwords and cookies then travel unencrypted.
- DATA is the folder that it saves in, which has to be on a disk that lasts. After the first start, set DATA_THERE=1, so that it won't start empty if that disk is missing. Back it up with `out/backup --from FOLDER --to NEW_FOLDER`, and never with cp.
- ADMIN_EMAIL and ADMIN_PASSWORD add the first producer. Use an address that's yours, since its mail can reset the password. If no producer can sign in, a new address adds another.
- SMTP is the mail relay's HOST:PORT, and SMTP_LOGIN is user:password@HOST if it needs a login. MAIL_FROM is the sender's address, and SITE_URL is where a mail's links lead.
