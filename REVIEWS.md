# Reviews

## 2027-01-09, of e4b5829
I read the rules, the server and the page, and tried these on the built server, in scenes and in Chromium:
- **Callers:** a stranger, an actor and a writer going round the page, an actor who loses access, eight "Tick down to here" calls at once, and one repeated after the server was killed.
- **Ticking:** lines rewritten, cut or recast under an open question, slow, lost and offline calls, leaving the screen early, double clicks, a list of 700, a phone and paper.
- **Sessions:** starting early, resizing, finishing and reopening, and one in the hour that repeats when the clocks go back.
- **The script:** two writers on one line, line breaks and Japanese in a rewrite, stray quotation marks, odd headings, a stale preview, and draft after draft of up to 100,000 rows or 14 MB.

I found two bugs, and none in ticking, planning or who sees what.

### Bugs
**1. A paste loses a new row, since one rewritten line accounts for two rows.**
- Input: paste Mara's "Ugh!" with no ID heading, and rewrite that line by hand to "Argh!". Then paste this, with tabs between the cells:

      Actor  Wording  Seconds  Shouted
      Mara   Argh!    5        no
      Mara   Ugh!     5        no

- Right answer: one row is skipped and "Ugh!" is added, which makes two lines. NOTES.md says "Each line accounts for just one such row", and the script has only one line.
- What it did: `pasting/add` answered `{"added":0,"known":2}`, and the script still has only "Argh!". For such a sheet the page says "There are no new lines in that." So the second line is never planned or recorded.
- A recast does the same. Move Mara's "Halt!" to Theo, and paste a "Halt!" for each of them. Nothing is added, and Mara has no such line.

**2. A draft within the stated limits is refused once its lines have been through enough drafts.** Nothing is lost, so this matters less.
- Input: 20 actors, and the same IDs in each draft, with every wording changed. Row `i` of draft `k` is `L{i}`, `Actor {i % 20}`, the wording, `10`, `no`.
- Right answer: each is previewed and saved, as the earlier ones of the same size were. NOTES.md says that a draft "may be up to 16 MB", and README.md that 100,000 short rows fit in memory. Neither limits the number of drafts.
- What it did:

  | Rows | Wording | Size | First refused | Answer |
  |-|-|-|-|-|
  | 100,000 | `Line {i}, take {k}.` | 4.1 MB | the 4th preview | 507, "this needs more than a request's memory limit of 268435456 bytes" |
  | 7,000 | 2,000 characters | 14.1 MB | the 5th confirm, after a good preview | 413, "a change can write at most 67108864 bytes (max_change_bytes)…" |
  | 20,000 | `This is line {i} of a long part, in draft {k} of the script.` | 1.6 MB | the 21st confirm, after a good preview | the same 413 |

- Changing only each row's scene does it too, at the 20th draft of 20,000 rows. Bringing in half of the rows first got round it.

### For the owner to decide
These follow the notes, or the notes don't say, but each could hurt someone. I saw each one. "The six lines" are the ticket's, where the list is 1, 3, 4, 2, 5 and the limit is 30 seconds.
1. **"Tick down to here" records a line that nobody read.** With the six lines on paper, a writer adds a spoken line. Ticking down to line 5 records that too, and it's never planned again. The question doesn't point it out. This is the second open question in NOTES.md.
2. **A shout that's cut before the producer catches up isn't counted.** Mara shouts lines 2 and 5 from paper, and line 2 is cut. Ticking down to line 5 counts 10 seconds, and the list then asks for line 6, which would make 50. Nothing prompts the producer to tick line 2 under "No longer needed".
3. **Paper that's over a day old can cover a rewrite.** Line 1 is rewritten 47 hours before a session whose list could already be printed. The list doesn't mark it, and ticking down records the new wording without asking.
4. **Sessions that are back to back each get the whole limit.** After 30 seconds of shouting, a session that started a second after the first was finished listed 20 more.
5. **"Whole part" also takes in an actor who is only given one line.** A draft of Mara's part that recasts a line to Theo would cut all of Theo's other lines that have IDs. The preview does list them.
6. **A heading that isn't known is ignored without a word.** With "Line ID" in place of "ID", a rewritten row is offered as a new line, beside the old one. Of two Wording columns, only the first is read. A row that stops before its Shouted cell is added as spoken.
7. **A session with a minute left can hold an hour's line,** and nothing is said not to fit until it ends.
8. **The paper's wording may not find a line.** "Charge!" is off the list, and is rewritten to "Attack!". Under "Tick a line that was missed", a search for "Charge" finds nothing, though its number does.

## 2027-01-09, of b479522
I looked where the review above didn't, on the built server, in Chromium and in scenes:
- **Accounts:** addresses in another case, inviting again, demoting and disabling someone whose page is open, two producers demoting each other at once, Back after signing out, and a sign-in that ends during an edit.
- **Forms and tables:** typing during a slow save, a lost reply to Confirm, double clicks off the list, paging a list that shrinks, odd addresses, the hour that the clocks skip, and the year 9999.
- **Text:** rewrites of only case, spacing, accents or punctuation, Arabic, markup, and pasting 20,000 rows into the page itself.
- **Running it:** an actor's list across an outage, two servers on one folder, a journal cut short, and every main screen as a large script gathers history.

I found two more bugs. The two above haven't been fixed yet.

### Bugs
**1. Drafts that are accepted can leave Overview, Script and Sessions unable to open.** Unlike bug 2 above, nothing is refused until the harm is done. Bringing in fewer rows at a time, which got round that one, leads to this one.
- Input: each actor has 1,000 lines. In each round, preview and confirm one draft for each actor, of 147 KB. For actor `a` in round `k`, row `i` is this, with tabs between the cells:

      ID        Actor      Scene                    Character             Direction              Wording                                                        Seconds  Shouted
      L{a}_{i}  Actor {a}  The old harbor at night  Captain of the guard  Quietly, looking away  This is line {i} of a long part, in draft {k} of the script.  10       no

- Right answer: the screens still open. Rules 14 and 15 say that writers and producers see the whole script and every session, and nothing limits a script's size or history. README.md names 20,000 lines as tested, and says that a draft of 100,000 short rows fits.
- What it did: `script_table/page`, `overview/standings` and `sessions/upcoming` answered 507. Each of those screens said only "Something went wrong.", with a link back to the start, which is one of them.

  | Lines | Script fails | Overview and Sessions fail |
  |-|-|-|
  | 100,000 | after round 5 | after round 5 |
  | 50,000 | after round 11 | after round 12 |
  | 20,000 | after round 31 | during round 32 |

- A restart didn't help, and nor did a search or a filter in the address. Cutting one actor's whole part never brought Script back, and old versions can't be removed. Nothing is lost, and a line's or an actor's page still opens by its address. But lines are only added or pasted from Script.
- Plain pastes do it too, once the script has 250,000 such lines.

**2. A table can hide rows, with no way to page to them.** This is minor.
- Input: Mara has 30 spoken lines of 10 seconds, and no session. On her page, set "Rows per page" to 10 under "Won't fit". Then book her a session of 1 minute from that page.
- Right answer: the 24 lines that won't fit are all shown, or can be paged through. SPEC.md says that the app "shows what won't fit".
- What it did: it showed lines 7 to 16, and the page buttons and "Rows per page" were gone. The advice above still said 24 lines.
- A draft's preview does the same. With 26 lines under "Changed" at 10 a page, take back an accepted row. It then counts 25 and lists 10, though NOTES.md says that it "counts and lists" them.

### For the owner to decide
These follow the notes, or the notes don't say, but each could hurt someone. I saw each one.
1. **A recording can end up under the wrong ID.** Two lines with no IDs say "Ugh!", directed "punched" and "falling", and the first is recorded. A draft lists FALL, "falling", and then PUNCH, "punched". The two directions are swapped, so FALL counts as recorded and is never planned. The preview shows that only as two changes of direction.
2. **A click beside a dialog throws away what was typed.** That closes "Edit line" or "Add lines" without asking, and the new wording is gone.
3. **"Start now" can change the whole list.** With sessions tomorrow and the day after, starting the second one gives it the first one's lines. Its question only says that the time will move, and the actor may have prepared the other list.
4. **An ID that's renamed in the game calls for a new recording.** A whole-part draft that has V1_new in place of a recorded V1 cuts one line and adds another. The preview doesn't say that the cut line was recorded.
5. **A paste with no ID or Scene column repeats the lines that have a scene.** "Halt!" in the scene "Gate" was added again, and the extra line can only be cut. A draft ignores a missing column, but a plain paste takes it as blank.
6. **A change that nobody can hear calls for a retake.** A draft that only turned a space into a no-break space made a recorded line outstanding.
7. **Saving "Change time" reopens a session that someone has just finished,** even if only its place was edited.
