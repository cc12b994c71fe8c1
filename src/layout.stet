// Takes a parsed script to its pages and its scenes' lengths. The claims here join those of each
// step, so that they start from the script's own words.
import ./galley { Galley, Line, is_page_break, marks_on, script_marks }
import ./lengths { SceneLength, is_length_of }
import ./pages { Page, written_lines }
import ./parser { Script }
import ./problem { Problem }

pub data Layout { pages: List<Page>, scenes: List<SceneLength> }

spec fn all_written(laid_out: [Page]) -> [Line] {
  laid_out.flat_map(page => written_lines(page.rows))
}

// Whether a page's last words are a heading or a name, and the next page has more of its scene or
// its speech.
spec fn is_parted(page: Page, next: Page) -> Bool {
  written_lines(page.rows).last() is some(foot)
    and written_lines(next.rows).first() is some(top)
    and ((foot.style is :heading and foot.scene == top.scene)
      or (foot.style is :speaker and foot.element == top.element))
}

// Whether all that a page's lines have above any page break is the heading of the scene below it.
spec fn keeps_page_breaks(script: Script, lines: [Line]) -> Bool {
  every at in 1..lines.size {
    if any element in lines[at - 1].element..lines[at].element { is_page_break(script, element) } {
      every line in lines[..at] { line.style is :heading and line.scene == lines[at].scene }
    }
  }
}

pub fn lay_out(script: Script) -> Layout {
  // **The pages have each of the script's letters once and in order,** with its accents, in its own
  // style, scene and element.
  claim if succeeds { marks_on(all_written(result.pages)) == script_marks(script) }

  // **Nothing runs off a page, and nothing is stranded at its foot.**
  claim if succeeds {
    every at, page in result.pages {
      page.rows.size <= 56
        and (every row in page.rows { row.fits() })
        and not written_lines(page.rows).is_empty()
        and (at == 0 or not is_parted(result.pages[at - 1], page))
    }
  }

  // **What's printed after a page break starts a page,** under its heading if that would be
  // stranded.
  claim if succeeds {
    every page in result.pages { keeps_page_breaks(script, written_lines(page.rows)) }
  }

  // Each scene is measured on these pages.
  claim if succeeds {
    result.scenes.size == script.scenes.size and every position, length in result.scenes {
      is_length_of(length, script.scenes[position], position, result.pages)
    }
  }

  galley = Galley.of(script)
  laid_out = pages.paginate(galley, pages.lines_per_page) catch e {
    line = if e.scene is some(position) { script.scenes[position].line } else { 1 }
    fail Problem.at(
      line,
      "a heading or a name in this scene leaves no room on the page for what follows it",
    )
  }

  proof pages_join(galley.lines, laid_out)
  prove every page in laid_out {
    keeps_page_breaks(script, galley.lines[page.start..page.end])
  }

  Layout { scenes: lengths.measure(script.scenes, laid_out), pages: laid_out }
}

proof fn pages_join(lines: [Line], laid_out: [Page]) {
  require every at, page in laid_out {
    page.start == (if at == 0 { 0 } else { laid_out[at - 1].end })
      and page.start < page.end <= lines.size
      and written_lines(page.rows) == lines[page.start..page.end]
  }

  claim all_written(laid_out) == lines[..(laid_out.last()?.end else 0)]

  if not laid_out.is_empty() { pages_join(lines, laid_out[..laid_out.size - 1]) }
}
