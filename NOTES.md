# Notes

## Rules that must always hold
1. A combining accent never takes up a column.
2. A scene heading or a speaker's name is never stranded at the foot of a page. An empty scene's heading
   may end a page just above `===`, since it has nothing to be parted from.
3. Every scene counts as at least one eighth.
4. A day's total is exactly the sum of the scenes that it names. In a block, each is from its own episode.
5. Every day that's over its allowance is flagged, and no other.
6. Nothing that the writer typed is lost, repeated or run off the page. The only lines that are left out
   are sections, synopses, page breaks, comments and the title page.
7. A page break never makes an empty page.
8. A heading is measured, numbered and kept off the foot of a page in the same way, whichever end its
   number is on.
9. Putting in a scene with a lettered number never changes another scene's number.
10. Turning a synopsis into a page break changes no scene's number or old estimate.
11. A script has the same pages, numbers and lengths whether its lines end in LF, CRLF or CR, and however
    many lines a comment runs over, so long as none of them is blank.
12. An invisible character never changes what kind of line a line is, or lets a day be named twice.
13. In a block, an episode has exactly the pages and scene lengths that it has alone, whichever other
    scripts are given, and in whatever order.
14. The old estimate uses the room's own formula, in legacy/scriptlen.py. Only the parser there may be changed.

## Other rules
**Headings**
- A heading whose `INT`, `EXT`, `I/E` or `EST.` is in capitals needs no blank line above it, so it ends a
  speech. Any other needs one.
- A number in front is digits, any capital letters, an optional full stop and at least one space, of
  any kind. So `3.INT. CAR` and `12a EXT. ROAD` are text.
- A doubtful line is still refused if only sections, synopses, page breaks or comments are between it and
  the blank line above. Where it's text, it's read like any other, so in capitals right under a heading it
  can be a speaker's name.
- Scene numbers are compared as they're spelled, apart from case, so `03` isn't `3`. A scene with no
  number that follows `03` is `4`. One such as `4.1` or `4-5` is passed over, as `4A` is.

**Lines**
- A title page is left out only if its first line starts with `Title:`, `Episode:`, `Series:`, `Credit:`,
  `Author:`, `Authors:`, `Source:`, `Draft date:` or `Contact:`, in any case and with any kind of space. It
  runs to the first blank line, or to a heading that needs none above it.
- Lines wrap at spaces, and not at hyphens.
- The writer's runs of spaces are kept, and a tab is one space. A word processor's soft line break is
  always a line break of its own, whatever is beside it.
- Invisible characters and control characters are taken out before anything is read or estimated.
- A joiner or a variation selector stays if it follows an emoji or any other non-ASCII character but a
  space. So ❤️ is printed whole, but a keycap such as 1️⃣ loses the selector after its digit.
- A wide East Asian letter takes two columns. An emoji that's made of several characters takes the
  sum of theirs. An accent isn't printed if it has nothing to sit on, or sits on a space where a line
  wraps.
- A line of a speech is a parenthetical only if it starts with `(`, and its first `)` is its very last
  character.
- Names wrap at 38 columns, and headings and transitions at 60.
- Fountain's emphasis, centering and dual dialogue aren't applied. Their marks count as text, except
  that a paragraph's leading `>` makes all its lines a transition.
- A section, a synopsis or a page break counts as one after a blank line or a heading. Inside a paragraph,
  a section or a synopsis is text.
- A script is refused if it has no scenes, or if a comment isn't closed before the next of its kind opens
  or the script ends. So a cut can hold notes, but not another cut.

**Where a page ends**
- A page break adds no page if the page ends there anyway. A paragraph with nothing to print, such as a
  lone `!`, gets no page from the page breaks around it.
- An empty scene's heading is moved down to the next page, except in the three cases that README.md gives.
  So is a name whose speech has nothing to print.
- A split speech or paragraph keeps two lines on each side, a parenthetical keeps the line after it,
  and a transition doesn't start a page. These give way only if a page has no other place to end, or at a
  page break.
- A script is refused if a heading or a name is so long that nothing can follow it on its page.

**Lengths**
- A scene that moves on the page can gain or lose a few lines: the blank above its heading, and any (MORE)
  and (CONT'D).
- Unused space at the foot of a page, and text before the first heading, count toward no scene.
- The Total row adds up the rounded scenes, so it can differ from the number of pages.

**Days**
- A scene on several days counts in full on each. Scenes on no day are listed, and don't change the
  exit code.
- A schedule is refused if it has no days, or names a scene that the script lacks.
- Case doesn't matter in scene numbers or in the names of days and columns. Days' names are compared
  without any invisible character, even one that stays.
- In a cell, any run of spaces or line breaks is one space. Other columns and empty rows are ignored.

**Blocks**
- A title page's lines are read as any others are, without their comments or the spaces at their ends. So
  an indented `Episode:` counts, and one in a comment doesn't. A tab or a no-break space is a space there.
- An episode's number is in the digits 0 to 9, and may be 0. Leading zeros count toward its four digits, so
  `00004` is refused, on a title page and in a schedule.
- Only an episode's leading zeros are dropped, so `04:3` is `4:3`, and `4:03` isn't. A refusal names a
  scene as the report would.
- Scripts are read in the order that they're given, and then the schedule. The first fault is the one
  that's reported. A file that's given twice is two scripts with one number.
- A scene on several days counts once toward its episode, which can't wrap before the last of those days.
  Days are in the schedule's order, whatever they're called.
