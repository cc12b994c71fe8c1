# Reviews

## 9 January 2027, at 5bcb264
**Tried,** all through the built program:
- 600 random scripts with page breaks, long speeches and empty scenes, against a checker written apart from
  the tests. No word was lost, no page was empty or too long, no heading was parted from its scene, and each
  scene's Lines matched its printed rows. Composed and decomposed accents gave the same pages, and turning
  `===` into a synopsis changed no number or old estimate.
- Invisible characters, text that resembles a heading, a comment or a title page, and `===` in odd places.
- Schedules with a byte-order mark, stray quotes, extra columns, repeated days and huge allowances.
- A block with a file twice, through a link, and with two episodes in one file. A script cut short, one from
  a pipe, the program's own pages as a script, and a full or closed output.
- A script of 7.6 MB, 500,000 breaks, 300,000 notes and 100,000 headings. None took over 2 s.

### Bugs
The first two use the schedule `day,allowance,scenes` / `Mon,1/8,2`, and this script, where `$H` is the
second heading:

    printf "INT. A\n\nRain.\n\n$H\n\nWind.\n\nWind.\n\nWind.\n\nWind.\n\nWind.\n\nWind.\n\nINT. C\n\nSun.\n"

With `H='INT. B'` there are three scenes, Monday is `NOW OVER by 1/8`, and the exit code is 1.

1. **Some invisible characters hide a heading, so a day that's over is said to fit.**
   - Input: `H='\357\270\217INT. B'`. That's U+FE0F in front, which can be left behind when an emoji is
     deleted. U+034F and U+3164 do the same.
   - Right: the same as without it. NOTES.md says that invisible characters are taken out before anything is
     read, and README.md said that one never hides a heading.
   - Got: two scenes, with `INT. C` as scene 2. Monday `fits`, and the exit code is 0, with no warning.
   - U+FE0F also hides a blank line, so that the next speaker's name is set as dialogue
     (`ADE\nHi.\n\357\270\217\nBOLA\nHo.`). After `===`, it loses the page break.
2. **A no-break space after `INT` or `EXT` hides a heading, with the same harm.**
   - Input: `H='INT\302\240B'`, or `H='2 INT\302\240B'`.
   - Right: the same as `INT B`, which it looks just like. README.md says that a heading has "a full stop or
     a space" there. A no-break space counts as a space after a front number, on a title page and in a
     schedule.
   - Got: two scenes, Monday `fits`, and exit code 0, with no warning.
3. **An invisible character hides a repeated day, so neither half is flagged.**
   - Input: the script `INT. A\n\nINT. B\n`, and a schedule with the rows `Ajé,1/8,1` and `Ajé,1/8,2`, where
     the second `Ajé` ends with U+200C. U+200D does the same, and so does U+FE0F after `Mon`.
   - Right: refused, with exit code 2, as it is without that character. NOTES.md lets a joiner stay after a
     non-ASCII letter, but README.md said that an invisible character never hides a repeated day.
   - Got: two rows that look the same, both `fits`, and exit code 0, though the day has 2/8 against 1/8.

### For the owner to decide
Each of these follows README.md or NOTES.md, but could hurt. None gives a warning.
- **A heading in another form is text.** With `H='**INT. B**'` or `H='A2 INT. B'`, the scene joins the one
  above, later scenes get other numbers, and Monday `fits`.
- **Emphasis on both sides of a slash opens a cut.** `*yes*/*no*` in scene 1 and `*stay*/*go*` in scene 3 cut
  all that's between them, including two headings.
- **A phone extension on a title page is a scene.** A line `EXT. 204` under `Contact:` becomes scene 1, and
  moves up the number of each scene that has none typed.
- **`===` right under `END OF ACT ONE` or `CUT TO:` is no break.** The two lines are set as a name and its
  speech, and the acts run together.
- **An empty scene's heading above `===` can go either way.** If a heading follows the break, it's left at
  the foot of its page, though SPEC.md says "never". If `ACT TWO` follows, it moves into that act, above the
  act's title. These are NOTES.md's two open questions.
- **A name can still end a page.** With a blank line under it, it's action. And after 26 empty scenes, a
  name and a two-line parenthetical end the page with (MORE), before a word is spoken.
- **A schedule can lose scenes or a day.** With a fourth column, `Mon,1/8,1,2` puts scene 2 in it. A ditto
  mark (`"`) in that column on two rows in turn swallows the second day. The exit code is 0, and the only sign
  is the list of scenes that aren't scheduled.
- **An opening paragraph that starts with `Source:` or `Contact:` is dropped** as a title page.
