# Script Pages in Eighths

Television crews plan their shooting days by the length of each scene, in eighths of a script page. This
command lays a script out on pages, measures each scene there, and flags the days that are over their
allowance.

Beside each new length it shows the old one, which is the writers' room's estimate from the scene's size
in bytes. That estimate makes Yoruba tone marks look long and quick dialogue look short, so a day can be
fuller than it seemed. The room's own Python module, legacy/scriptlen.py, parses the script and gives
the estimate.

## Running it
You need Stet, Python 3.11 or later, and a C compiler. From the project's top folder, build the command,
and give it a script and a schedule:

    stet build
    tmp/main sample/episode.fountain sample/schedule.csv

It prints this report:

    Scene  Lines    Old    New  Change  Heading
    1         10    3/8    1/8    -2/8  EXT. BALOGUN MARKET - DAWN
    2         46    4/8    7/8    +3/8  INT. ỌLÁDÚNNÍ'S STALL - CONTINUOUS
    3         25    1/8    4/8    +3/8  INT. DANFO - MOVING - DAY
    4          9    3/8    1/8    -2/8  EXT. ṢADÉ'S COMPOUND - DAY
    5          6    1/8    1/8       0  INT. ỌLÁDÚNNÍ'S STALL - NIGHT
    Total     96  1 4/8  1 6/8    +2/8

    Day         Allowance  Old  New  Change  Verdict          Scenes
    Mon 11 Jan      1 2/8  5/8    1    +3/8  fits             2 5
    Tue 12 Jan        4/8  4/8  5/8    +1/8  NOW OVER by 1/8  1 3
    Wed 13 Jan        2/8  3/8  1/8    -2/8  now fits         4

    Days over their allowance: 1 of 3. The old estimate missed 1.

The first table has a row for each scene, and the second has one for each day. Lengths are in pages and
eighths. Tuesday is allowed 4/8, and its scenes came to just that by the old estimate, but they really
take 5/8. A day has one of four verdicts:

| Verdict | By the old estimate | As it's laid out |
|-|-|-|
| fits | within its allowance | within it |
| now fits | over | within it |
| NOW OVER | within it | over |
| STILL OVER | over | over |

The command exits with 1 if any day is over, as it does here. It exits with 2 if it can't use its input,
with 3 if its output was lost, and otherwise with 0.

Leave out the schedule to see just the scenes' lengths, or add `--pages` to see the pages themselves:

    tmp/main sample/episode.fountain
    tmp/main sample/episode.fountain --pages

A page has 56 lines. Action wraps at 60 columns, dialogue at 35 and parentheticals at 25. A speech that
runs over a page ends with (MORE), and resumes under its name with (CONT'D). A scene gets an eighth for
every seven lines, to the nearest. NOTES.md has the finer rules, such as where a page may end.

If you move tmp/main, keep the folder tmp/main.foreign beside it.

## Writing a script
A script is UTF-8 text in a subset of the Fountain format, with a blank line between paragraphs. This one
has a title page, and then a scene with a heading, some action, two speeches and a transition:

    Title: Balogun Market
    Episode: 4

    INT. ỌLÁDÚNNÍ'S STALL - DAY #2#

    The cash box lies on the counter, empty. [[This note isn't printed.]]

    ỌLÁDÚNNÍ
    Who locked up?

    BÁBÁTÚNDÉ
    (quietly)
    Me, Ma.

    CUT TO:

- A heading starts with `INT`, `EXT`, `INT/EXT`, `EXT/INT` or `I/E` and then a full stop or a space, or
  with `EST.` or a single full stop. It may be in capitals or not. Any of Unicode's spaces will do, such
  as a no-break space, and the heading is printed and estimated as it's typed.
- End a heading with `#12A#` to number it. If it starts with `INT`, `EXT` or `I/E` in capitals, the
  number can go in front instead, as in `3. INT. CAR` or `12A EXT. ROAD`. If it has both, they have to
  be the same.
- A scene with no number takes one more than the nearest above it whose number is all digits, or else 1.
  So the scene after 1 and 1A is 2, and the one after `#20#` is 21.
- A line that starts with `EST.` and a digit, or a full stop and a digit, is doubtful: `Est. 1962, says
  the sign.` or `.45 on the table.` After a blank line or at the script's start, it's refused until `!`
  makes it action or a `#12#` at its end makes it a heading. Anywhere else, it's text.
- A speech is a name, with dialogue and (parentheticals) below it. Unless it's after `@`, a name is in
  capitals before its first bracket, and has no small letter outside brackets. A bracket runs from `(` to
  the next `)`, or else to the line's end. So `ADE (cont'd)` is a name, and `ADE (30s) walks in` isn't.
- A transition is in capitals and ends with `TO:`, or starts with `>`.
- The rest is action, which `!` forces.
- A title page, which starts with a key such as `Title:`, `Episode:` or `Series:`, isn't printed. Nor are
  `[[notes]]`, `/* cuts */`, `# sections` and `= synopses`. A section needs a space or the line's end
  after its run of `#`, so `#EndSARS` is text.
- Notes and cuts are both called comments. One may run over several lines. The text on both sides of it is
  then one line, as if it were typed on one, and a refusal names the line where that text starts.
- Pasted text can have invisible characters, which are those that Unicode calls default ignorable, such as
  a byte-order mark, a soft hyphen or a Hangul filler. None counts as a letter or an accent.

To start a new page, as for an act, put the page break `===` on a line of its own, with a blank line above it.
- Three or more `=` will do, with nothing else on the line but comments, and spaces at its ends. Any other
  line that starts with `=`, such as `==` or `=== Act two`, is a synopsis. Inside a paragraph, `===` is text.
- A page break isn't printed, and doesn't end the scene. Neither it nor the space that it leaves counts
  toward any scene.
- It never makes an empty page. Several in a row are one, and one at the script's start or end does nothing.
- Between a heading and the first words of its scene, it would strand the heading. So there it ends the
  page above the heading, which starts the next. An empty scene's heading may end a page just above `===`.

## Writing a schedule
A schedule is a CSV file with a row for each shooting day. This is sample/schedule.csv:

    day,allowance,scenes
    Mon 11 Jan,1 2/8,2 5
    Tue 12 Jan,4/8,1 3
    Wed 13 Jan,2/8,4

- The first row names the columns `day`, `allowance` and `scenes`, in any order.
- A day can have any name, but a schedule that names one twice is refused.
- Its allowance is in pages and eighths, such as `5`, `4/8` or `4 2/8`.
- Its scenes are given by their numbers, with spaces between them, as in `1 2 12A`.

## A block of episodes
A block is a group of episodes that are shot together. `--block` takes a script for each of them, and at
most one schedule, in any order. The schedule is the file whose name ends in `.csv`, in any case.

    tmp/main --block sample/episode5.fountain sample/block.csv sample/episode.fountain

That prints the following, and exits with 1, since Monday is over:

    Scene  Lines    Old    New  Change  Heading
    4:1       10    3/8    1/8    -2/8  EXT. BALOGUN MARKET - DAWN
    4:2       46    4/8    7/8    +3/8  INT. ỌLÁDÚNNÍ'S STALL - CONTINUOUS
    4:3       25    1/8    4/8    +3/8  INT. DANFO - MOVING - DAY
    4:4        9    3/8    1/8    -2/8  EXT. ṢADÉ'S COMPOUND - DAY
    4:5        6    1/8    1/8       0  INT. ỌLÁDÚNNÍ'S STALL - NIGHT
    5:1       17    1/8    2/8    +1/8  INT. ỌLÁDÚNNÍ'S STALL - DAY
    5:1A       4    1/8    1/8       0  INT. DANFO - MOVING - DAY
    5:2        4    1/8    1/8       0  EXT. BALOGUN MARKET - DUSK
    Total    121  1 7/8  2 2/8    +3/8

    Episode  Pages    Old    New  Change  Status
    4            2  1 4/8  1 6/8    +2/8  wraps Tue 12 Jan
    5            1    3/8    4/8    +1/8  1/8 not scheduled

    Day         Allowance  Old    New  Change  Verdict          Scenes
    Mon 11 Jan          1  6/8  1 2/8    +4/8  NOW OVER by 2/8  4:2 4:5 5:1
    Tue 12 Jan          1    1    7/8    -1/8  fits             4:1 4:3 4:4 5:1A

    Days over their allowance: 1 of 2. The old estimate missed 1.
    Scenes not scheduled: 5:2

- Each script's title page needs exactly one line that starts with `Episode:`, in any case. One to four
  digits follow, and then the line's end or a space, as in `Episode: 05 - The Lace`. Two scripts with
  one number are refused.
- Each episode is laid out from its own page 1, and numbers its own scenes. They're shown in order of
  number.
- The schedule names a scene by its episode, a colon and its number, as in `4:12A`, even in a block of
  one. It's refused if that episode wasn't given, or lacks that scene.
- Status gives the new length of an episode's scenes that are on no day. If there are none, it names the
  episode's last day, in the schedule's order.
- With no schedule, there's no Status and no day table. `--pages` prints each episode's pages in turn,
  and takes no schedule.

## Limits
In these cases the command may not do what you meant, and it gives no warning.

**Headings**
- Other forms of heading, such as `SCENE 4: INT. CAR`, `A2 INT. CAR` or `**INT. CAR**`, are read as text.
- Anything after a heading's `#1A#` but a comment, even a revision star, cancels the number.
- Action that starts like a heading, such as `Ext. cords lie there.`, needs `!` at its paragraph's start.
- A line in capitals that starts like a heading, such as `2 EXT CORDS, PLEASE`, ends a speech. `!` works
  only at a paragraph's start, and is printed anywhere else.
- A phone extension on its own line of a title page, such as `EXT. 204`, is a scene.

**Paragraphs**
- Action whose first line looks like a name, such as `BANG!` or `ADE (30s)` with more lines under it, needs
  `!` too.
- A name with a small letter, such as `McCOY` or `ADE and BOLA`, needs `@`, or its speech is action.
- A speech must be right under its name. With a blank line between them, both are action, and the name can
  end a page.
- Any line in capitals that ends with `TO:` and stands alone, such as `INSERT PHOTO:`, is a transition.
- An opening paragraph that starts with a key such as `Source:` or `Contact:` is dropped as a title page.
- A form feed doesn't end a line. A character that only looks blank, such as the empty Braille cell, is text.

**Comments**
- A comment with a blank line in it parts the text around it, as a line break does. So a heading right
  after a long cut is kept, but a `#1A#` after one is no longer part of the heading before it.
- A comment between two words leaves the spaces on both its sides, which can make a full line wrap.
- Emphasis on both sides of a slash, as in `*yes*/*no*`, opens a cut.

**Pages**
- `===` right under a line such as `END OF ACT ONE` or `CUT TO:` is no page break, and is set as its speech.
- An act's opening lines, such as `ACT TWO` and `FADE IN:`, count toward the last scene of the act before.
  If that scene is empty, its heading moves into the new act, above them.
- After a page's worth of empty scenes, a page can end with a name, its parenthetical and (MORE).

**Schedules**
- Scenes with commas between them need quotes, as in `Mon,4,"1, 2"`. Without them, the second can be taken
  for another column, even the allowance, and is then on no day.
- A ditto mark (`"`) opens a quoted cell, so one on each of two rows swallows the second day.

## What's proved
`stet prove` shows that the rules below hold for every input, and not just for those that were tried.

The proofs start from the script that the Python module returns, and from the days as they're read
from the schedule. So a heading, a name or a `===` here is one that the module recognized. If it misses a
heading, a day can be added up from the wrong scenes, with no warning. NOTES.md and the limits above have
the cases that could surprise you.

The rules for pages and lengths hold for any input that isn't refused. Unicode's tables are trusted to
say what's an accent or invisible, and how wide any other letter is.

**Lines**
- Taking invisible characters out of a script loses no letter, accent or line break, even a soft one.
- No invisible character is left at a line's start, after a space or after an ASCII character. Which ones
  stay elsewhere is only tested.
- A combining accent takes no column. Typing one never changes how many lines a text takes at a given
  width.
- Each line, with its accents on, fits its style's width, and is within 60 columns once it's indented.
  It has no control character.
- Wrapping fills each line as far as it goes, and cuts a word only if it's wider than the line.

**Pages**
- The pages have every letter of the script once, in order, with its accents. Only spaces, with any
  accent that's on one, and characters that print nothing can be left out. Each letter is in the
  right style, scene and paragraph.
- No page has more than 56 rows, or is empty, wherever `===` is put.
- No page ends between a heading and the rest of its scene, or between a name and the first line under
  it. That line may be just a parenthetical.
- A heading or a name with nothing under it can end a page in only three cases: the script ends there, a
  `===` ends the page, or the page is all headings and names.
- Whatever is printed after a `===` starts a page. Only the heading of its own scene can be above it there.
- There's one blank row between paragraphs, and none at the top of a page. It counts toward the scene
  below it. A page ends with (MORE), and the next starts with the same speaker's name, exactly when a
  speech runs over. Both count toward that speech's scene.

**Lengths and days**
- Every scene counts as at least one eighth. Its length is its own rows on those pages, rounded as above.
- A day's total is exactly the sum of the script's scenes that it names, each counted once. Its verdict
  is "over" exactly when that exceeds the allowance.
- Each cell of a scene's row, the Total row and a day's row has the right number or verdict. So has the
  count of days that are over, and the scenes on no day are the right ones.
- A run that prints its result exits with 1 exactly when a day is over, and otherwise with 0. A script
  or a schedule that's refused prints nothing on standard output, and exits with 2.

**Blocks**
- An episode has exactly the pages and scene lengths that its parsed script has alone, whichever other
  scripts are given, and in whatever order. Episodes are in order of number, and no two share one.
- No two scenes in a block share a name, and each is from the episode that its name gives. So a day's
  total is exactly the sum of the scenes that it names, each from its own episode. The verdicts and exit
  codes are proved as they are for one script.
- Each cell of an episode's row is right, including the length that isn't scheduled. An episode wraps
  only if all its scenes are on some day, and then on the last that has one.

## What's checked as it runs
- The Python module runs in a sandbox, and its answers are checked against their types.
- A script is refused if two scenes share a number, and a schedule if a day lists a scene twice. It's
  proved that neither can get past those checks to a day's total.
- A block is refused if two episodes share a number, and that can't get past its check either.

## What's only tested
`stet test --scripts` tries these on chosen and random inputs, but they aren't proved.

- The Python parser and its estimate are only tested, and so is reading the files and the schedule's cells.
  That includes which lines are headings, names or page breaks, and these five rules:
  - A heading is treated in the same way, whichever end its number is on.
  - Putting in a scene with a lettered number changes no other scene's number.
  - The parser drops no line but a section, a synopsis, a page break, a comment or part of a title page.
  - Turning a synopsis into a page break changes no scene's number or old estimate.
  - Breaking a comment over more lines, none of them blank, changes no page, number or length.
- In a block, the scripts are told from the schedule, and an episode's number is read from a title page or
  a schedule. Parsing one script has no effect on the next.
- An invisible character doesn't change what kind of line a line is, or hide a repeated day. This is tested
  with every one of them.
- The parser ends a line at a word processor's soft line break. A script has the same pages, numbers and
  lengths whether its lines end in LF, CRLF or CR.
- Each style has the right width and indent, the writer's own line breaks are kept, and a repeated name gets
  (CONT'D) unless it has it already.
- A page ends at the best of the allowed places, which decides how full it is. A name that has a parenthetical
  under it keeps a line of dialogue too, and a `===` ends no page but its own.
- The proved cells and rows are put together rightly for printing. That covers the tables' titles and
  padding, the lines under the day table, and the numbered rule above each page.
- A sound script or schedule is never refused, and each refusal has the right message.

The tests in src/command/ run the whole command, and there's a file of them for each subject. Many take
scripts, blocks and schedules that src/drawn.tests draws at random, and compare the pages, tables and exit
code with those of a plain version, src/model.tests. The drawn scripts have every form of heading, and action
that's nearly a heading or a name. They're also typed with title pages, comments, sections, synopses,
invisible characters and each kind of line break, which mustn't change the pages. Each module's own tests
are beside it in src/, and the scripts in test/ run the built command on the samples and on very large input.
