# Voice Sessions

A recording planner for a video game whose script keeps changing. It tracks which lines still need recording, and rations each actor's shouting.

- **Writers** enter lines, or paste them from a spreadsheet, and go on rewriting them. A recorded line that's rewritten becomes a retake.
- **The producer** keeps the cast, books sessions and ticks off lines. Each session fills itself, with shouting last. An actor's page shows what won't fit, why not, and what to book.
- **Actors** see the list for each of their own sessions, on a phone or on paper, with what has changed marked in it.

[NOTES.md](NOTES.md) has the rules, and the questions that the brief left open.

## Starting it
    ADMIN_EMAIL=you@example.com ADMIN_PASSWORD=a-long-password stet run --watch

Open http://127.0.0.1:8081 and sign in with those, as the first producer. Add an actor, add some lines under Script, and book a session. Invite writers under People, and each actor from their own page. With no mail settings, the invitations are printed. It needs Node 22.15 or later.

Nobody can join uninvited, so a server that has never had those two settings starts, but has nobody to let in. Any producer can demote or disable another.

    stet test     # runs the tests, and with --scripts also the built server
    stet prove    # proves the claims
    stet accept   # records the saved types, after they change

## What's proved
Of one actor's lines and sessions, whatever they are (src/progress.stet, planner.stet and schedule.stet):
- A line that isn't cut counts as recorded exactly when a session has a recording of its current wording, by its current actor, spoken or shouted as it's now marked.
- Each outstanding line is in exactly one session's list or else among those that won't fit, and no other line is in either.
- A list never takes a session past its length or the shouting limit, counting what's been recorded there, and no talk follows a shout in it.
- A session that's over gets no lines, and a line is left out only if no other session has room for it.

Of every change that the server can make (src/state.stet and ticks.stet):
- No tick takes a session over the actor's shouting limit.
- The function that records a tick covers only the wording that it's given, and so never a rewrite.
- No saved version of a line is lost or changed, and a session that has recordings isn't removed.
- Only a producer changes the cast, the sessions or the ticks, and only a writer or a producer changes the script.

Apart from the store's own rules, code can read a saved line or session only for a writer, a producer, or the account of the actor whom it belongs to (src/access.stet).

## What's checked, or only tested
The store checks on every change that an actor isn't in two sessions at once, that a session belongs to its actor, and that an actor who has lines or sessions stays in the cast.

The rest is only tested. That includes:
- Fetching an actor's rows for the planner, working out when a session ends, and turning the plan into the lists and figures on each screen. src/stories.tests plays generated stories on the real server to check the lists.
- That a tick carries the wording that was on the producer's screen, and that a valid tick is accepted.
- That an actor is sent only the lines that are on their lists, and not the rest of their own part.
- The reasons why a line won't fit, the advice on what to book, pasting, accounts and everything in the page.
- Races, lost replies, crashes and restarts (src/together.tests), and a script of 20,000 lines (test/large_script.py).

The planner takes lines in order, and doesn't search for the tightest packing. So a different arrangement might sometimes fit one more. Nothing tests how a list prints.

## The code
Start at src/saved/, which has the three kinds of row, and src/state.stet, which has the rules for saving them. No plan is saved: src/schedule.stet works it out for each query. src/access.stet says who may do what. The page is in site/src/, and src/sample.tests sets up a production to take pictures of.

The page uses Stet's look, data_table, diff_view, dialog, menus, tabs, toasts, avatar and icons. It leaves these:
- sortable, since the planner decides the order, and combobox, since a plain select is enough for a cast.
- data_table's grid, since an edit in place would skip the warning that a rewrite undoes a recording. A session's list isn't a table either, since it's read aloud as a script.
- uploads, since cells are pasted, and tooltips and shortcuts, since nothing is hidden behind a hover or a key.

## Putting it online
Stet's pages are experimental.

For a hosting service, run `stet release --verify --target x86_64-linux-gnu` and then `stet deploy docker`, which adds a Dockerfile and out/backup. Ship everything in out/, and give it these settings. `stet doc DEPLOY BACKUPS` has the rest.
- HOST=0.0.0.0 serves other machines, and PORT is 8080 by default. HOSTS lists the names that people call it by, separated by commas, such as notes.example.com or a router's nas.lan or nas.fritz.box. The server refuses any other, apart from an address or a local name such as localhost.
- STET_BEHIND_PROXY=https says that a proxy in front of it handles TLS. With no proxy, as on a local network, set it to `none`. Passwords and cookies then travel unencrypted.
- DATA is the folder that it saves in, which has to be on a disk that lasts. After the first start, set DATA_THERE=1, so that it won't start empty if that disk is missing. Back it up with `out/backup --from FOLDER --to NEW_FOLDER`, and never with cp.
- ADMIN_EMAIL and ADMIN_PASSWORD add the first producer. Use an address that's yours, since its mail can reset the password. If no producer can sign in, a new address adds another.
- SMTP is the mail relay's HOST:PORT, and SMTP_LOGIN is user:password@HOST if it needs a login. MAIL_FROM is the sender's address, and SITE_URL is where a mail's links lead.
