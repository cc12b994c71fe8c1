# Reviews
The six bugs in the two reviews of 9 January 2027 are fixed. The owner has settled both questions about `===`
as the program had them, and kept the other points, which README.md gives as limits.

## 9 January 2027, at 5bcb264
**Tried,** all through the built program:
- 600 random scripts with page breaks, long speeches and empty scenes, against a checker written apart from
  the tests. No word was lost, no page was empty or too long, no heading was parted from its scene, and each
  scene's Lines matched its printed rows. Composed and decomposed accents gave the same pages, and turning
  `===` into a synopsis changed no number or old estimate.
- Invisible characters, text that resembles a heading, a comment or a title page, and `===` in odd places.
- Schedules with a byte-order mark, stray quotes, extra columns, repeated days and huge allowances.
- A block with a file twice, through a link, and with two episodes in one file. A script cut short, one from
  a pipe, the program's own pages as a script, and a full or closed output.
- A script of 7.6 MB, 500,000 breaks, 300,000 notes and 100,000 headings. None took over 2 s.

### Bugs
The first two use the schedule `day,allowance,scenes` / `Mon,1/8,2`, and this script, where `$H` is the
second heading:

    printf "INT. A\n\nRain.\n\n$H\n\nWind.\n\nWind.\n\nWind.\n\nWind.\n\nWind.\n\nWind.\n\nINT. C\n\nSun.\n"

With `H='INT. B'` there are three scenes, Monday is `NOW OVER by 1/8`, and the exit code is 1.

1. **Some invisible characters hide a heading, so a day that's over is said to fit.**
   - Input: `H='\357\270\217INT. B'`. That's U+FE0F in front, which can be left behind when an emoji is
     deleted. U+034F and U+3164 do the same.
   - Right: the same as without it. NOTES.md says that invisible characters are taken out before anything is
     read, and README.md said that one never hides a heading.
   - Got: two scenes, with `INT. C` as scene 2. Monday `fits`, and the exit code is 0, with no warning.
   - U+FE0F also hides a blank line, so that the next speaker's name is set as dialogue
     (`ADE\nHi.\n\357\270\217\nBOLA\nHo.`). After `===`, it loses the page break.
2. **A no-break space after `INT` or `EXT` hides a heading, with the same harm.**
   - Input: `H='INT\302\240B'`, or `H='2 INT\302\240B'`.
   - Right: the same as `INT B`, which it looks just like. README.md says that a heading has "a full stop or
     a space" there. A no-break space counts as a space after a front number, on a title page and in a
     schedule.
   - Got: two scenes, Monday `fits`, and exit code 0, with no warning.
3. **An invisible character hides a repeated day, so neither half is flagged.**
   - Input: the script `INT. A\n\nINT. B\n`, and a schedule with the rows `Ajé,1/8,1` and `Ajé,1/8,2`, where
     the second `Ajé` ends with U+200C. U+200D does the same, and so does U+FE0F after `Mon`.
   - Right: refused, with exit code 2, as it is without that character. NOTES.md lets a joiner stay after a
     non-ASCII letter, but README.md said that an invisible character never hides a repeated day.
   - Got: two rows that look the same, both `fits`, and exit code 0, though the day has 2/8 against 1/8.

### For the owner to decide
Each of these follows README.md or NOTES.md, but could hurt. None gives a warning.
- **A heading in another form is text.** With `H='**INT. B**'` or `H='A2 INT. B'`, the scene joins the one
  above, later scenes get other numbers, and Monday `fits`.
- **Emphasis on both sides of a slash opens a cut.** `*yes*/*no*` in scene 1 and `*stay*/*go*` in scene 3 cut
  all that's between them, including two headings.
- **A phone extension on a title page is a scene.** A line `EXT. 204` under `Contact:` becomes scene 1, and
  moves up the number of each scene that has none typed.
- **`===` right under `END OF ACT ONE` or `CUT TO:` is no break.** The two lines are set as a name and its
  speech, and the acts run together.
- **An empty scene's heading above `===` can go either way.** If a heading follows the break, it's left at
  the foot of its page, though SPEC.md says "never". If `ACT TWO` follows, it moves into that act, above the
  act's title. These are NOTES.md's two open questions.
- **A name can still end a page.** With a blank line under it, it's action. And after 26 empty scenes, a
  name and a two-line parenthetical end the page with (MORE), before a word is spoken.
- **A schedule can lose scenes or a day.** With a fourth column, `Mon,1/8,1,2` puts scene 2 in it. A ditto
  mark (`"`) in that column on two rows in turn swallows the second day. The exit code is 0, and the only sign
  is the list of scenes that aren't scheduled.
- **An opening paragraph that starts with `Source:` or `Contact:` is dropped** as a title page.

## 9 January 2027, at 3368b68
The code is the same as in the review above, so its bugs are still open. This one looked elsewhere.

**Tried,** all through the built program:
- Ordinary action that resembles a speech or a transition, comments in the middle of a line, and mixed line ends.
- Where pages end. 300 random scripts of action, speeches, parentheticals and transitions, with LF, CRLF or CR,
  had exactly the pages of a checker written from NOTES.md's rules.
- Every Unicode character between two letters. Only control characters, format characters and 128 for private
  use weren't printed.
- Schedules with columns in another order, odd allowances, and day names that differ only in their tone marks.
- Files in the wrong order or encoding, an empty environment, stray Python files in the folder, a link to the
  program, a missing main.foreign, and 20 runs at once. A script of 46 MB took 8 s.

### Bugs
None gives a warning. Each script is written as for `printf`.

1. **Action that opens with a name and a bracket is set as a speech, so a day that fits is flagged.**
   - Input: the schedule row `Mon,1/8,1`, and this script:

         INT. A

         ADE (30s) walks in from the rain and shakes his umbrella.
         He looks around the empty shop, and then he rings the bell.
         He looks around the empty shop, and then he rings the bell.
         He looks around the empty shop, and then he rings the bell.
         He looks around the empty shop, and then he rings the bell.

   - Right: action, 7 lines, 1/8 and exit code 0, as with `ADE, 30s, walks`. README.md says that a speech is
     "a name in capitals" and "the rest is action". This is a sentence, and a usual way to introduce someone.
   - Got: the whole first line is a speaker's name, and the rest is dialogue. That's 12 lines and 2/8, Monday
     is `STILL OVER by 1/8`, and the exit code is 1.
   - It takes a paragraph of two or more typed lines. `A (very) long queue.\nIt rains.` is a speech too. If
     one runs over a page, it gets (MORE), and its first sentence is printed again with (CONT'D).
2. **A comment that runs over a line splits the text around it, so a day that's over can be said to fit.**
   - Input: the schedule row `Mon,1/8,2`, and this script:

         INT. A\n\nRain.\n\nINT. B [[day or\nnight?]] #1A#\n\nSun.\n\nINT. C\n\nWind.\n\nWind.\n\nWind.\n\nWind.\n\nWind.\n

   - Right: scenes 1, 1A and 2, Monday `NOW OVER by 1/8` and exit code 1, as with the note on one line.
     README.md says that comments aren't printed, and "mustn't change the pages". The line break is inside the
     note, and one there has no effect when the note ends its line.
   - Got: scenes 1, 2 and 3, with `#1A#` as a line of action. Monday is judged by `INT. B` and `fits`, and the
     exit code is 0. `/* - DAY\n*/` in the note's place does the same.
   - In action, it adds a row. `INT. A\n\nWind.\nWind.\n\nWind.\n\nWind.\n\nRain [[too\nmuch?]] falls.\n`
     prints `Rain` and `falls.` on two rows, and is 11 lines and 2/8. With the note on one line, it's 10 and 1/8.
3. **A soft line break right after a lone CR is lost, which can hide a heading.** This needs a file whose lines
   end in CR alone, so it will be rare.
   - Input: the schedule row `Mon,1/8,2`, and this script, where `\v` is the soft break:

         INT. A\r\rRain.\r\v.FLASHBACK\r\rWind.\r\rWind.\r\rWind.\r\rWind.\r\rWind.\r\rINT. C\r\rSun.\r

   - Right: three scenes, Monday `NOW OVER by 1/8` and exit code 1, as with `\r\r`, `\n\v` or `\r\n\v` there.
     NOTES.md says that a soft line break counts as a line break, so there's a blank line above `.FLASHBACK`.
   - Got: two scenes, Monday `fits`, and exit code 0. U+2028 does the same. In `ADE\rHi.\r\vBOLA\rHo.`, Bola's
     name is set as Ade's dialogue.

### For the owner to decide
Each of these follows the documents, but could hurt. None gives a warning.
- **An act's opening lines are charged to the last scene of the act before.** `ACT TWO` and `FADE IN:` after
  `===` took that scene from 9 lines to 12, and its day from `fits` to `NOW OVER by 1/8`.
- **Anything after a heading's number cancels it.** In bug 2's script, `INT. B #1A# *`, with a revision star, is
  scene 2, and Monday `fits`. So it is with `#1A# - DAY`, or `#1A# [[see [2]]]`, which leaves a `]`.
- **A comment between two words leaves both its spaces.** So `shop, [[ok?]] and` is a column wider than
  `shop, and`, and a full line becomes two.
- **A name with a small letter makes its speech action,** unless it has `@`. `McCOY`, `1st GUARD` and
  `ADE and BOLA` all do. Their words wrap at 60 columns in place of 35, so the scene can measure short.
- **A scene's number can be taken for the allowance.** Under `day,scenes,allowance,notes`, the row
  `Mon,2,3,4/8` allows 3 pages for scene 2. On the sample it `fits`, though scenes 2 and 3 are 1 3/8 against 4/8.
- **A form feed doesn't end a line.** `Rain.\fINT. B` is printed as `Rain.INT. B`, and that scene is lost.
- **`INSERT PHOTO:` is a transition,** since it ends with `TO:`, and is set against the right margin.
