# Script Pages in Eighths

Lays a television script out on pages, measures each scene in eighths of a page, and flags the
shooting days that are over their allowance. Beside each length is the writers' room's old estimate,
which counts bytes, and so makes tone marks look long and quick dialogue look short. The room's Python
module, legacy/scriptlen.py, still does the parsing, in a sandbox.

## Running it
Build it with `stet build`, which needs Python 3.11 or later and a C compiler. It writes tmp/main,
and the folder tmp/main.foreign, which has to stay beside it.

    tmp/main sample/episode.fountain                      # compare the scenes' lengths
    tmp/main sample/episode.fountain --pages              # see the pages
    tmp/main sample/episode.fountain sample/schedule.csv  # judge the days too

The last of those prints:

    Scene  Lines    Old    New  Change  Heading
    1         10    3/8    1/8    -2/8  EXT. BALOGUN MARKET - DAWN
    2         46    4/8    7/8    +3/8  INT. ỌLÁDÚNNÍ'S STALL - CONTINUOUS
    3         25    1/8    4/8    +3/8  INT. DANFO - MOVING - DAY
    4          9    3/8    1/8    -2/8  EXT. ṢADÉ'S COMPOUND - DAY
    5          6    1/8    1/8       0  INT. ỌLÁDÚNNÍ'S STALL - NIGHT
    Total     96  1 4/8  1 6/8    +2/8

    Day         Allowance  Old  New  Change  Verdict          Scenes
    Mon 11 Jan      1 2/8  5/8    1    +3/8  fits             2 5
    Tue 12 Jan        4/8  4/8  5/8    +1/8  NOW OVER by 1/8  1 3
    Wed 13 Jan        2/8  3/8  1/8    -2/8  now fits         4

    Days over their allowance: 1 of 3. The old estimate missed 1.

It exits with 1 if any day is over, with 2 if it can't use its input, with 3 if its output was lost,
and otherwise with 0.

**A script** is UTF-8 text in a subset of Fountain, with a blank line between paragraphs.
- A heading starts with `INT.`, `EXT.`, `EST.`, `INT./EXT.`, `I/E` or a single full stop. End it with
  `#12A#` to number it. Otherwise its number is its position.
- A speech is a name in capitals, or after `@`, with dialogue and (parentheticals) below it.
- A transition is in capitals and ends with `TO:`, or starts with `>`.
- The rest is action, which `!` forces. A title page, `[[notes]]`, `/* cuts */`, `# sections` and
  `= synopses` aren't printed.

**A schedule** is CSV with the columns `day`, `allowance` and `scenes`, as in `Mon,4 2/8,1 2 12A`.

**A page** has 56 lines. Action wraps at 60 columns, dialogue at 35 and parentheticals at 25. A scene
gets an eighth for every seven lines, to the nearest. NOTES.md has the page break rules.

## What's proved
- A combining accent takes no column, and typing one in a paragraph never changes its number of lines.
- The places where a paragraph is broken leave out only spaces, repeat nothing, and make no line
  wider than it was asked to be.
- No page ends between a heading and the rest of its scene, or between a name and its speech. That
  doesn't cover a scene that's only a heading (see NOTES.md).
- The pages hold every line once, in order, and none is too tall.
- Every scene counts as at least one eighth. Its length is its own rows on those pages, rounded as above.
- A day's total is exactly the sum of the scenes that its schedule row names, and its verdict is
  "over" exactly when that exceeds the allowance.

## What's only tested
- The Python parser and its estimate, and reading the schedule. Python's answers are checked against
  their types as the program runs, and so is the rule that no two scenes share a number.
- Labeling each line as a heading, a name or another style, with its scene and its speech, which the
  proofs about pages rely on.
- Cutting the text at those places with its accents on, filling each line as far as it goes, each
  style's width, the page break preferences, and placing blank lines, (MORE) and (CONT'D).
- That a sound script or schedule is never refused, and all that's printed, with the exit codes.
