# Voice Sessions

Voice Sessions plans the voice recording for a video game whose script keeps changing. It tracks which lines still need recording, and keeps each actor's shouting within their limit.

Writers enter lines, or paste them from a spreadsheet, and go on rewriting them. A recorded line that's rewritten becomes a retake. The producer keeps the cast, books sessions and ticks off lines as they're recorded. Each session fills itself with its actor's outstanding lines, with shouting last, and the actor's page says what won't fit and what to book. Actors see the list for each of their own sessions, on a phone or on paper, with recent changes marked.

## Starting it
You need Stet, and Node 22.15 or later. Run this in the project's folder:

    ADMIN_EMAIL=you@example.com ADMIN_PASSWORD=a-long-password stet run --watch

Open http://127.0.0.1:8081 and sign in with that address and password, as the first producer. Nobody can join uninvited, so a server that has never had those two settings has nobody to let in.

Invite writers under People, and each actor from their own page. With no mail settings, the invitations are printed. Any producer can demote or disable another.

## An example
This takes an empty server as far as its first retake.

1. Under **Overview**, press **Add an actor**. Enter the name Mara and a shouting limit of 30, and press **Add to the cast**.
2. Under **Script**, press **Paste from a spreadsheet**, and paste these rows, which have tabs between their cells. Press **Check them**, and then **Add them**.

```
Actor	Wording	Seconds	Shouted
Mara	Run!	20	yes
Mara	Go north.	10	no
Mara	Charge!	20	yes
```

3. Under **Sessions**, press **Book a session**. Choose Mara, any time tomorrow and 30 minutes, and press **Book it**.
4. Open that session. It lists "Go north." and then "Run!", since shouting comes last. "Charge!" won't fit, since it would take Mara to 40 seconds of shouting.
5. Press **Start now**, and then **Start it**. Tick the circle beside "Go north." The session now says "1 recorded, 1 to go".
6. Under **Script**, open "Go north." and press **Edit**. Change its wording to "Go south." and press **Save**. The line is now marked **Retake**.
7. Open the session again. "Go south." is on its list as a retake, with the changed word marked, and "Go north." is under "Recorded, but changed since".

A paste may also have the columns Scene, Character and Direction, and its columns can be in any order. Shouted is yes, y, true or x for a shout, and otherwise no, n, false or blank, in any case. A plain paste only adds the lines that the script doesn't have yet. With an ID column for the game's own line IDs, it's a *draft*, which updates those lines once a writer has confirmed its preview.

To catch up on many lines at once, the producer presses **Tick down to here** on the last one that was read. [NOTES.md](NOTES.md) has the rest of the rules.

## Where you could lose work
**In the booth.** The app can't know what's on paper, so check the question that "Tick down to here" asks against the actor's copy.
- Leave out any line that has joined the list, or it counts as recorded and is never planned again.
- Leave out any line whose wording isn't the paper's. A rewrite from over a day before the session isn't marked or asked about, even for a single tick.
- Tick any shout that has left the list from below it, or it doesn't count toward the actor's limit. Search for it by its number, since a line that's been rewritten may not be found by its old wording.

**In a draft.** Read the preview before you confirm it.
- "This is these actors' whole part" covers every actor who has a row. So if it gives Theo just one line, it cuts all his others that have IDs.
- An ID that's renamed in the game adds a new line, which has to be recorded again, and a whole part cuts the old one without saying that it was recorded. Change the ID on the line's page first.
- With no Direction column, lines that say the same thing get their IDs in order, so a recording can end up under the wrong ID.
- Any change within a wording calls for a retake, even one that nobody can hear, such as a space that becomes a no-break space.

**In any paste.** A line that's added by mistake can be cut, but never removed.
- A heading that isn't known is ignored without a word, and so is a second one of the same name. So with "Line ID" in place of "ID", each rewritten row is added beside its old line.
- A row that stops before its Shouted cell is taken as spoken.
- A plain paste with no Scene or Character column adds again the lines that have a scene or a character.
- A plain paste doesn't search for the pairing that skips the most rows. If line 1 went from "Ugh!" to "Argh!", and line 2 from "Argh!" to "Oof!", the old spreadsheet adds "Ugh!" again.

**Elsewhere.**
- A click beside a dialog closes it, and throws away what was typed there.
- "Start now" on a later session gives it the first session's lines, which may not be the ones that the actor prepared.
- Saving "Change time" reopens a session that someone has just finished, even if only its place was edited.

## Limits
A change that would pass one of these is refused, with nothing saved and a message that names the limit. A paste or a draft is refused at its preview.

| What | At most |
|-|-|
| The script's lines, counting cut ones | 250,000 |
| Its history, counting every version of every line | 300 MB |
| One draft | 150,000 rows, and 16 MB of cells |
| The lines that one draft adds, changes, cuts, holds back or gives an ID, with all their versions | 80 MB |
| A paste with no ID column | 2 MB of cells |
| The cast | 2,000 actors |
| Sessions, counting past ones | 20,000, and 1,000 for one actor |

A version counts as the bytes of its wording, scene, character and direction, plus 100. So 20,000 lines of the usual length have room for some 70 rewrites each, and can be brought in as one draft for about the first 18. After that, bring in a few parts at a time. History is never removed, so a script that reaches 300 MB takes no more lines or rewrites, though its lines can still be cut and recorded. Data that an earlier release saved opens even if it's past a limit.

The server holds all of this in memory. It needs about 400 MB for 20,000 lines of 32 versions each, and should have 4 GB to reach the limits. The limits keep Overview, Script and Sessions open. An actor's page and a session's page could still be too large to fetch if most of a script at the limits were one actor's.

## What's proved
`stet prove` shows that the following is true of every call that returns. It takes Stet's store, its sign-in and the way it runs a page on trust. It goes by the writers' estimates and the producer's ticks, so it can't tell what was really read or shouted. What it says of changes doesn't cover rows that an earlier release saved.

- **A line that isn't cut counts as recorded** exactly when its current wording was ticked for its current actor, spoken or shouted as it's now marked. A tick records only the version that it's sent, so a tick of an old wording never covers a rewrite.
- **Each outstanding line is in exactly one place,** which is a session that isn't over or the list of what won't fit. It's left out only if none of those sessions has room for it.
- **No list takes a session past its length or the shouting limit,** counting what's been recorded there, and its shouting comes last. No tick takes a session past the shouting limit either.
- **A session's list is sent as it was planned,** with each of its recordings, and only to a writer, a producer or that actor.
- **A new tick is accepted exactly when** a producer makes it, the session has started, its actor had that version during it or in the day before, no other session has recorded that version, and any shouting fits.
- **The page asks first.** Its code for a line's own tick saves nothing unless the server says that the actor had no other version in that time, and the server is right about that. Nothing is unticked until a question has been answered with yes.
- **"Tick down to here" ticks only the lines that the server is sent,** passes one over only if its own tick would ask a question or be refused, and counts them correctly.
- **A draft adds, changes, cuts and gives IDs to just the lines that its preview lists,** and is saved only if a fingerprint of that preview still matches the page's. It cuts lines only as a whole part, and undoes a cut or a rewrite only if the writer accepts the row.
- **No change loses or alters a line's versions, or alters a recording.** A session's recordings can only go one at a time, and an untick takes back only the one that it names. No change books an actor in two sessions at once.
- **Only a producer changes the cast, the sessions or the ticks,** and only a writer or a producer changes the script.

## What's only tested
The store checks on every change that no two lines share an ID, that no two actors share a name or an account, that only a producer sets someone else's name, and that the script, the cast and the sessions stay within their limits. The rest is only tested, by `stet test`. That includes:
- Which lines go in which session. The planner takes them in order, so another arrangement might sometimes fit one more.
- How cells are read, which line a row belongs to, whose lines a whole part cuts, and that any difference in a preview changes its fingerprint.
- That the other screens show the statuses and the plan as they were worked out, the rest of what a question or a preview says, and that each button sends what was on the screen.
- Accounts, that valid changes other than ticks are accepted, and that an actor learns nothing of anyone else's work. The gaps in their lines' numbers do show roughly how long the script is.
- Races, lost replies, crashes and restarts, and that the main screens open at each limit.

Many of those tests play generated stories, each shorter than a day, on both the server and a plain model of the rules. Nothing tests how a list prints, except that "Tick down to here" doesn't.

## The code
The server is in src/, the page is in site/src/, and share/ has what both use, such as the limits. Start at src/saved/, which has the three kinds of row, and src/state.stet, which has the rules for saving them. No plan is saved, since src/schedule.stet works it out for each query. src/access.stet says who may do what, and src/tick_rules.stet says what may be ticked. Pastes and drafts are both read by src/spreadsheet.stet, and matched to lines by src/pairing.stet. The files that end in _claims.stet are only for proofs.

    stet test     # runs the tests, and with --scripts also those of the built server in test/
    stet prove    # proves the claims
    stet accept   # records the saved types, after they change

slow/at_the_limits.py reaches each limit on the built server, and has to be run by hand. src/sample.tests sets up a production to take pictures of.

The page uses Stet's look, data_table, diff_view, dialog, menus, tabs, toasts, avatar and icons. It leaves these:
- sortable, since the planner decides the order, and combobox, since a plain select is enough for a cast.
- data_table's grid, since an edit in place would skip the warning that a rewrite undoes a recording. A session's list isn't a table either, since it's read aloud as a script. Nor are the lines in the question that "Tick down to here" asks, which all have to be there to check, and not in pages.
- diff_view for the question about versions and a draft's preview, since it runs two wordings together, and those show each in full. It's also left for a line that's mostly rewritten, which it would label as a paragraph removed.
- dialog's ready-made `confirm` for "Tick down to here", since it's withdrawn if the button goes, as when the session ends.
- data_table's clipboard_text, since it takes a script's own quotation marks for a spreadsheet's.
- uploads, since cells are pasted, and tooltips and shortcuts, since nothing is hidden behind a hover or a key.

## Putting it online
Stet's pages are experimental.

For a hosting service, run `stet release --verify --target x86_64-linux-gnu` and then `stet deploy docker`, which adds a Dockerfile and out/backup. Ship everything in out/, and give it these settings. `stet doc DEPLOY BACKUPS` has the rest.
- HOST=0.0.0.0 serves other machines, and PORT is 8080 by default. HOSTS lists the names that people call it by, separated by commas, such as notes.example.com or a router's nas.lan or nas.fritz.box. The server refuses any other, apart from an address or a local name such as localhost.
- STET_BEHIND_PROXY=https says that a proxy in front of it handles TLS. With no proxy, as on a local network, set it to `none`. Passwords and cookies then travel unencrypted.
- DATA is the folder that it saves in, which has to be on a disk that lasts. After the first start, set DATA_THERE=1, so that it won't start empty if that disk is missing. Back it up with `out/backup --from FOLDER --to NEW_FOLDER`, and never with cp.
- ADMIN_EMAIL and ADMIN_PASSWORD add the first producer. Use an address that's yours, since its mail can reset the password. If no producer can sign in, a new address adds another.
- SMTP is the mail relay's HOST:PORT, and SMTP_LOGIN is user:password@HOST if it needs a login. MAIL_FROM is the sender's address, and SITE_URL is where a mail's links lead.
