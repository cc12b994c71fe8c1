// Divides a galley into pages. A page break is the writer's ===, and an end is any place where a
// page ends or might.
part proofs/pages

import ./galley { Galley, Line, Style }
import ./wrapping { is_line, wrap }

// A page of A4 at six lines to the inch, less its margins.
pub const lines_per_page = 56

// `added` is (MORE), or the repeated name, where a speech runs over the page.
pub type Row = written(Line) | added(Line) | blank(scene: Size?)

pub fn Row.scene(self) -> Size? {
  match self {
    :written(line) | :added(line) => line.scene
    :blank(scene) => scene
  }
}

pub spec fn Row.fits(self) -> Bool {
  match self {
    :written(line) | :added(line) => line.fits()
    :blank(_) => true
  }
}

// A page holds the galley's lines from `start` up to `end`. `rows` is all that's printed on it.
pub data Page { start: Size, end: Size, rows: List<Row> }

// What has to stay together, from the top of a page in this scene, is taller than a page.
pub data TooTall { scene: Size? }

pub spec fn written_lines(rows: [Row]) -> [Line] {
  rows.filter_map(row => if row is :written(line) { line } else { none })
}

// Whether a page that ended before lines[at] would part a heading from the rest of its scene, or a
// name from the rest of its speech.
spec fn strands(lines: [Line], at: Int) -> Bool {
  0 < at < lines.size
    and ((lines[at - 1].style is :heading and lines[at - 1].scene == lines[at].scene)
      or (lines[at - 1].style is :speaker and lines[at - 1].element == lines[at].element))
}

// The heading of an empty scene has nothing to be parted from, and nor has a name with no words.
// Even so, one ends a page only at the end of the script, or if the page is all headings and names,
// unless the writer ends the page there.
spec fn ends_well(lines: [Line], start: Int, end: Int) -> Bool {
  0 <= start < end <= lines.size
    and (end == lines.size
      or not lines[end - 1].is_heading_or_name()
      or every at in start..end { lines[at].is_heading_or_name() })
}

// Whether one of the writer's page breaks makes lines[at] start a page. It's just above that line,
// or else between the heading that starts there and the rest of its scene.
spec fn is_forced(galley: Galley, at: Int) -> Bool {
  not strands(galley.lines, at) and any below in at..galley.lines.size {
    galley.is_under_page_break(below) and is_all_heading(galley.lines, at, below)
  }
}

spec fn has_none_forced(galley: Galley, start: Int, end: Int) -> Bool {
  every at in start + 1..end { not is_forced(galley, at) }
}

// If a page has a page break inside it, then all that's above it is a heading that it would
// have stranded.
spec fn stops_at_page_breaks(galley: Galley, start: Int, end: Int) -> Bool {
  every at in start + 1..end {
    if galley.is_under_page_break(at) { is_all_heading(galley.lines, start, at) }
  }
}

// Whether all the lines from `start` up to `end` are of the heading of lines[end]'s scene.
spec fn is_all_heading(lines: [Line], start: Int, end: Int) -> Bool {
  0 <= start <= end < lines.size and every at in start..end {
    lines[at].style is :heading and lines[at].scene == lines[end].scene
  }
}

// Whether a page that ended before lines[at] would end in the middle of a speech.
spec fn runs_over(lines: [Line], at: Int) -> Bool {
  lines.get(at - 1) is some(above)
    and lines.get(at) is some(below)
    and above.element == below.element
    and below.is_spoken()
}

// A speech that runs over has (MORE) at the foot of one page, and its name at the top of the next.
// Both count toward its scene.
pub spec fn page_rows(galley: Galley, start: Int, end: Int) -> [Row] {
  var rows: [Row] = []
  if runs_over(galley.lines, start) {
    rows += (galley.continued_names.get(galley.lines[start].element) else []).map(
      line => Row.added(line)
    )
  }

  rows += spaced(galley.lines, start, end)
  if runs_over(galley.lines, end) {
    rows += [:added(Line { ..galley.lines[end - 1], style: :speaker, text: "(MORE)" })]
  }

  rows
}

// Each element but the first has one blank above it, which counts toward that element's scene.
spec fn spaced(lines: [Line], start: Int, end: Int) -> [Row] {
  if not (0 <= start < end <= lines.size) { return [] }
  last = lines[end - 1]
  starts_element = end - 1 > start and lines[end - 2].element != last.element
  spaced(lines, start, end - 1)
    + (if starts_element { [:blank(last.scene)] } else { [] })
    + [:written(last)]
}

// No scene is charged for a page that has none of its words.
spec fn charges_fairly(rows: [Row]) -> Bool {
  every row in rows { written_lines(rows).any(line => line.scene == row.scene()) }
}

pub fn paginate(galley: Galley, height: Size) -> List<Page> {
  // **A heading or a name is never stranded at the foot of a page.**
  claim if succeeds {
    every page in result {
      not strands(galley.lines, page.end)
        and (is_forced(galley, page.end) or ends_well(galley.lines, page.start, page.end))
    }
  }

  // **No page runs on past one of the writer's page breaks.**
  claim if succeeds {
    every page in result { stops_at_page_breaks(galley, page.start, page.end) }
  }

  // Nothing runs off the page, and each page prints just its own lines, of which it has some.
  claim if succeeds {
    every page in result {
      page.rows.size <= height
        and (every row in page.rows { row.fits() })
        and page.start < page.end <= galley.lines.size
        and written_lines(page.rows) == galley.lines[page.start..page.end]
    }
  }

  // Blank rows, (MORE) and (CONT'D) are added just where they're due, and to the right scene.
  claim if succeeds {
    every page in result {
      page.rows == page_rows(galley, page.start, page.end) and charges_fairly(page.rows)
    }
  }

  // The pages run from the first line to the last, with no gap or overlap.
  claim if succeeds {
    (result.last()?.end else 0) == galley.lines.size and every i, page in result {
      page.start == if i == 0 { 0 } else { result[i - 1].end }
    }
  }

  var pages = List<Page>(), start = 0
  while start < galley.lines.size {
    end = page_end(galley, start, height) else fail TooTall { scene: galley.lines[start].scene }
    prove every at in start + 1..end {
      if galley.is_under_page_break(at) { is_all_heading(galley.lines, start, at) }
    } by {
      heading_runs_to_top(galley, start, at, at)
    }

    pages.push(Page { start, end, rows: rows_between(galley, start, end) })
    start = end
  }

  pages
}

// A page ends at the writer's next page break if that fits. Otherwise it ends at the last place
// that fits and is rated good, or else at the last that's rated poor.
fn page_end(galley: Galley, start: Size, height: Size) -> Size? {
  require start < galley.lines.size

  claim if result is some(end) {
    start < end <= galley.lines.size
      and not strands(galley.lines, end)
      and has_none_forced(galley, start, end)
      and (is_forced(galley, end) or ends_well(galley.lines, start, end))
      and page_rows(galley, start, end).size <= height
  }

  // It gives up only if every end within `height` lines would strand something or overfill the
  // page.
  claim if result is none {
    every end in start + 1..min(start + height, galley.lines.size) + 1 {
      strands(galley.lines, end) or page_rows(galley, start, end).size > height
    }
  }

  if forced_end(galley, start, height) is some(end) { return end }

  var last_resort: Size? = none
  for end in reverse start + 1..min(start + height, galley.lines.size) + 1 {
    invariant if last_resort is some(poor) {
      start < poor <= min(start + height, galley.lines.size)
        and page_rows(galley, start, poor).size <= height
        and not strands(galley.lines, poor)
    }

    invariant every later in end..min(start + height, galley.lines.size) + 1 {
      page_rows(galley, start, later).size > height or rate_end(galley.lines, later) is not :good
    }

    if rows_between(galley, start, end).size > height { continue }
    match rate_end(galley.lines, end) {
      :good => return end
      :poor => if last_resort is none { last_resort = end }
      :forbidden => {}
    }
  }

  // The end above a run of headings and names is a good one, and fits if a later one does. No
  // good end was found, so such a run can only start at the top of the page.
  prove every end in start + 1..min(start + height, galley.lines.size) + 1 {
    page_rows(galley, start, end).size > height or ends_well(galley.lines, start, end)
  }

  last_resort
}

// Where the writer's next page break ends the page, if all that's above it fits.
fn forced_end(galley: Galley, start: Size, height: Size) -> Size? {
  claim match result {
    some(end) => start < end < galley.lines.size
      and is_forced(galley, end)
      and has_none_forced(galley, start, end)
      and page_rows(galley, start, end).size <= height
    none => every end in start + 1..min(start + height, galley.lines.size) + 1 {
      has_none_forced(galley, start, end) or page_rows(galley, start, end).size > height
    }
  }

  for end in start + 1..min(start + height + 1, galley.lines.size) {
    if is_forced_end(galley, end) {
      return if rows_between(galley, start, end).size <= height { end } else { none }
    }
  }

  none
}

// A page break right under a heading would strand it, so that one ends the page above the heading.
fn is_forced_end(galley: Galley, at: Size) -> Bool {
  require 0 < at < galley.lines.size
  claim result == is_forced(galley, at)

  for below in at..galley.lines.size {
    if galley.lines[below].scene != galley.lines[at].scene { return false }
    if galley.has_page_break_above(below) { return rate_end(galley.lines, at) is not :forbidden }
    if galley.lines[below].style is not :heading { return false }
  }

  false
}

// How well a page would end at some place, if the writer hasn't ended it there.
type Rating = good | poor | forbidden

// Rates a page that would end before lines[at].
fn rate_end(lines: [Line], at: Size) -> Rating {
  require 0 < at <= lines.size

  if at == lines.size { return :good }
  above = lines[at - 1]
  below = lines[at]
  is_inside_element = above.element == below.element
  match above.style {
    :heading => if above.scene == below.scene { :forbidden } else { :poor }
    :speaker => if is_inside_element { :forbidden } else { :poor }
    :parenthetical if is_inside_element => :poor
    :action | :parenthetical | :dialogue | :transition => {
      if below.style is :transition or (is_inside_element and leaves_lone_line(lines, at)) {
        :poor
      } else {
        :good
      }
    }
  }
}

// An element that's split should have two lines on each side, not counting the speaker's name.
fn leaves_lone_line(lines: [Line], at: Size) -> Bool {
  [at - 2, at + 1].any(index => {
    line = lines.get(index) else return true
    line.element != lines[at].element or line.style is :speaker
  })
}

// Elements have a blank row between them, which belongs to the scene of the one below.
fn rows_between(galley: Galley, start: Size, end: Size) -> List<Row> {
  require start < end <= galley.lines.size
  claim written_lines(result) == galley.lines[start..end] and result.size >= end - start
  claim result == page_rows(galley, start, end)
  claim charges_fairly(result)
  claim every row in result { row.fits() }

  var rows = List<Row>()
  if splits_speech(galley.lines, start) {
    name =
      galley.continued_names.get(galley.lines[start].element) else panic("a speech has a speaker")
    for line in name { rows.push(:added(line)) }
  }

  spec name_rows = rows
  prove written_lines(name_rows).is_empty()
  prove every row in name_rows { row.scene() == galley.lines[start].scene }
  for at in start..end {
    invariant rows == name_rows + spaced(galley.lines, start, at)
    invariant written_lines(rows) == galley.lines[start..at] and rows.size >= at - start
    invariant every row in rows {
      any i in start..end { galley.lines[i].scene == row.scene() }
    }

    line = galley.lines[at]
    if at > start and galley.lines[at - 1].element != line.element { rows.push(:blank(line.scene)) }
    rows.push(:written(line))
  }

  if splits_speech(galley.lines, end) {
    proof more_fits()
    rows.push(:added(Line { ..galley.lines[end], style: :speaker, text: "(MORE)" }))
  }

  rows
}

fn splits_speech(lines: [Line], at: Size) -> Bool {
  0 < at < lines.size
    and lines[at - 1].element == lines[at].element
    and lines[at].style is :dialogue | :parenthetical
}
