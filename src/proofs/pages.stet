part of pages

// The break above a run of headings and names is a good one, and fits if a later one does.
proof fn no_good_break(galley: Galley, start: Size, end: Size, height: Size) {
  require start < end <= galley.lines.size
  require every at in start + 1..end {
    page_rows(galley, start, at).size > height or break_before(galley.lines, at) is not :good
  }

  claim if page_rows(galley, start, end).size <= height
      and galley.lines[end - 1].is_heading_or_name() {
    every at in start..end { galley.lines[at].is_heading_or_name() }
  }

  if end - 1 > start
      and page_rows(galley, start, end).size <= height
      and galley.lines[end - 1].is_heading_or_name() {
    prove page_rows(galley, start, end - 1).size <= height
    prove galley.lines[end - 2].is_heading_or_name()
    no_good_break(galley, start, end - 1, height)
  }
}

const more_is_one_line: Bool = wrap("(MORE)", Style.speaker.width) == ["(MORE)"]

proof fn more_fits() {
  claim is_line("(MORE)", Style.speaker.width)

  prove more_is_one_line
}
