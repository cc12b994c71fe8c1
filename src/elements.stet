// The terms in which Galley's claims describe its lines and elements.
part of galley

pub spec fn Line.fits(self) -> Bool { is_line(@text, @style.width) }
pub spec fn Line.is_spoken(self) -> Bool { @style is :dialogue | :parenthetical }
pub spec fn Line.is_heading_or_name(self) -> Bool { @style is :heading | :speaker }

pub spec fn Galley.is_under_page_break(self, at: Int) -> Bool {
  0 < at < @lines.size
    and any element in @lines[at - 1].element..@lines[at].element { @page_breaks.has(element) }
}

// An element stays in one scene, and a heading or a name comes only at its top.
spec fn may_follow(above: Line, below: Line) -> Bool {
  above.element != below.element
    or (above.scene == below.scene
      and (above.is_heading_or_name() or not below.is_heading_or_name())
      and (above.style is :heading or below.style is not :heading))
}

pub spec fn are_names_for(lines: [Line], scene: Size?, element: Size) -> Bool {
  is_element(lines, scene, element) and every line in lines { line.style is :speaker }
}

spec fn is_element(lines: [Line], scene: Size?, element: Size) -> Bool {
  (every line in lines {
    line.fits() and line.scene == scene and line.element == element
  }) and every at in 1..lines.size { may_follow(lines[at - 1], lines[at]) }
}

spec fn speaker_of(lines: [Line], element: Size) -> [Line] {
  lines.filter(line => line.element == element and line.style is :speaker)
}

spec fn ink_on(lines: [Line]) -> [[Char]] { lines.flat_map(line => ink(line.text)) }

// The name is the same, and may have gained its mark.
spec fn repeats(continued: [Line], name: [Line]) -> Bool {
  ink_on(continued) == ink_on(name) or ink_on(continued) == ink_on(name) + ink(" (CONT'D)")
}
