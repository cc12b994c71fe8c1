part of pages

const more_is_one_line: Bool = wrap("(MORE)", Style.speaker.width) == ["(MORE)"]

proof fn more_fits() {
  claim is_line("(MORE)", Style.speaker.width)

  prove more_is_one_line
}

// The page didn't end at `at`, so the line above it must be more of the same heading.
proof fn heading_runs_to_top(galley: Galley, start: Int, at: Int, below: Int) {
  require 0 <= start <= at and is_all_heading(galley.lines, at, below)
  require galley.is_under_page_break(below) and has_none_forced(galley, start, below + 1)
  claim is_all_heading(galley.lines, start, below)

  if start < at { heading_runs_to_top(galley, start, at - 1, below) }
}
