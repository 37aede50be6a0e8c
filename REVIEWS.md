# Reviews

## 2027-01-09, of e4b5829
I read the rules, the server and the page, and tried these on the built server, in scenes and in Chromium:
- **Callers:** a stranger, an actor and a writer going round the page, an actor who loses access, eight "Tick down to here" calls at once, and one repeated after the server was killed.
- **Ticking:** lines rewritten, cut or recast under an open question, slow, lost and offline calls, leaving the screen early, double clicks, a list of 700, a phone and paper.
- **Sessions:** starting early, resizing, finishing and reopening, and one in the hour that repeats when the clocks go back.
- **The script:** two writers on one line, line breaks and Japanese in a rewrite, stray quotation marks, odd headings, a stale preview, and draft after draft of up to 100,000 rows or 14 MB.

I found two bugs, and none in ticking, planning or who sees what.

### Bugs
**1. A paste loses a new row, since one rewritten line accounts for two rows.**
- Input: paste Mara's "Ugh!" with no ID heading, and rewrite that line by hand to "Argh!". Then paste this, with tabs between the cells:

      Actor  Wording  Seconds  Shouted
      Mara   Argh!    5        no
      Mara   Ugh!     5        no

- Right answer: one row is skipped and "Ugh!" is added, which makes two lines. NOTES.md says "Each line accounts for just one such row", and the script has only one line.
- What it did: `pasting/add` answered `{"added":0,"known":2}`, and the script still has only "Argh!". For such a sheet the page says "There are no new lines in that." So the second line is never planned or recorded.
- A recast does the same. Move Mara's "Halt!" to Theo, and paste a "Halt!" for each of them. Nothing is added, and Mara has no such line.

**2. A draft within the stated limits is refused once its lines have been through enough drafts.** Nothing is lost, so this matters less.
- Input: 20 actors, and the same IDs in each draft, with every wording changed. Row `i` of draft `k` is `L{i}`, `Actor {i % 20}`, the wording, `10`, `no`.
- Right answer: each is previewed and saved, as the earlier ones of the same size were. NOTES.md says that a draft "may be up to 16 MB", and README.md that 100,000 short rows fit in memory. Neither limits the number of drafts.
- What it did:

  | Rows | Wording | Size | First refused | Answer |
  |-|-|-|-|-|
  | 100,000 | `Line {i}, take {k}.` | 4.1 MB | the 4th preview | 507, "this needs more than a request's memory limit of 268435456 bytes" |
  | 7,000 | 2,000 characters | 14.1 MB | the 5th confirm, after a good preview | 413, "a change can write at most 67108864 bytes (max_change_bytes)…" |
  | 20,000 | `This is line {i} of a long part, in draft {k} of the script.` | 1.6 MB | the 21st confirm, after a good preview | the same 413 |

- Changing only each row's scene does it too, at the 20th draft of 20,000 rows. Bringing in half of the rows first got round it.

### For the owner to decide
These follow the notes, or the notes don't say, but each could hurt someone. I saw each one. "The six lines" are the ticket's, where the list is 1, 3, 4, 2, 5 and the limit is 30 seconds.
1. **"Tick down to here" records a line that nobody read.** With the six lines on paper, a writer adds a spoken line. Ticking down to line 5 records that too, and it's never planned again. The question doesn't point it out. This is the second open question in NOTES.md.
2. **A shout that's cut before the producer catches up isn't counted.** Mara shouts lines 2 and 5 from paper, and line 2 is cut. Ticking down to line 5 counts 10 seconds, and the list then asks for line 6, which would make 50. Nothing prompts the producer to tick line 2 under "No longer needed".
3. **Paper that's over a day old can cover a rewrite.** Line 1 is rewritten 47 hours before a session whose list could already be printed. The list doesn't mark it, and ticking down records the new wording without asking.
4. **Sessions that are back to back each get the whole limit.** After 30 seconds of shouting, a session that started a second after the first was finished listed 20 more.
5. **"Whole part" also takes in an actor who is only given one line.** A draft of Mara's part that recasts a line to Theo would cut all of Theo's other lines that have IDs. The preview does list them.
6. **A heading that isn't known is ignored without a word.** With "Line ID" in place of "ID", a rewritten row is offered as a new line, beside the old one. Of two Wording columns, only the first is read. A row that stops before its Shouted cell is added as spoken.
7. **A session with a minute left can hold an hour's line,** and nothing is said not to fit until it ends.
8. **The paper's wording may not find a line.** "Charge!" is off the list, and is rewritten to "Attack!". Under "Tick a line that was missed", a search for "Charge" finds nothing, though its number does.
