# Notes

## Open questions
- **Is this the room's Python module?** None came with the spec, which says that it's "written
  first". So legacy/scriptlen.py was written first, to that description, and its script format and
  its 1,200 bytes to a page are guesses. To use another, change src/parser.py, its only caller.
- **Is this the room's page?** The spec gives no sizes. A page is 56 lines of A4, so an eighth is
  seven lines. Action is 60 columns wide, and dialogue 35.
- **Should a scene round up?** It rounds to the nearest eighth, as the old estimate does, so that
  rounding alone doesn't make a day look fuller.
- **Is the heading of an empty scene stranded, if it ends a page?** It has nothing to be parted
  from. It's still moved down to the next scene, unless the page has no better place to end, as in
  an outline that's all headings.

## Rules that must always hold
1. A combining accent never takes up a column.
2. A scene heading or a speaker's name is never stranded at the foot of a page.
3. Every scene counts as at least one eighth.
4. A day's total is exactly the sum of its scenes.
5. Every day that's over its allowance is flagged, and no other.
6. Nothing that we wrote is lost or repeated in the layout, and nothing runs off the page.
