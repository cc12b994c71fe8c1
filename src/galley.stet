// Sets a script as one long run of lines, before it's divided into pages.
part elements, marks

import ./parser { Paragraph, Script }
import ./wrapping { Width, indent, ink, ink_adds_up, is_line, measure_width, width_of, wrap }

// The usual screenplay measures, in columns of 12-point Courier from the left margin.
pub table Style | indent: Size | width: Width {
  heading       | 0            | 60
  action        | 0            | 60
  speaker       | 22           | 38
  parenthetical | 16           | 25
  dialogue      | 10           | 35
  transition    | 0            | 60
}

pub data Line {
  style: Style,
  text: Text,
  scene: Size?,  // A position among the script's scenes, or none before the first heading.

  // An element is a heading, a speech, a transition, a paragraph of action or a page break, which
  // has no lines. They're numbered in the script's order.
  element: Size,
}

pub type Galley {
  pub readonly lines: List<Line> = [],
  element_count: Size = 0,
  pub readonly page_breaks: Set<Size> = Set(),  // The elements that are page breaks.

  // For each speech's element, the name that would head a page on which it carries on.
  pub readonly continued_names: Map<Size, List<Line>> = Map(),
}
  claim every line in @lines { line.fits() and line.element < @element_count }
  claim every at in 1..@lines.size { may_follow(@lines[at - 1], @lines[at]) }

  // Each speech can carry on, in its own scene and under its own speaker's name.
  claim every line in @lines {
    if line.is_spoken() {
      @continued_names.get(line.element) is some(name)
        and are_names_for(name, line.scene, line.element)
    }
  }
  claim every element, name in @continued_names {
    element < @element_count and repeats(name, speaker_of(@lines, element))
  }

pub fn Galley.of(script: Script) -> Galley {
  // **The lines have each of the script's letters once, in order, and are rightly labeled.**
  claim marks_on(result.lines) == script_marks(script)
  claim every element: Size {
    result.page_breaks.has(element) == is_page_break(script, element)
  }

  var galley = Galley {}
  galley.add_paragraphs(script.opening, none)
  for position, scene in script.scenes {
    invariant galley.element_count == heading_element(script, position)

    galley.add_element(set(:heading, scene.heading, position, galley.element_count), none, position)
    galley.add_paragraphs(scene.paragraphs, position)
  }

  galley
}

fn Galley.add_paragraphs(edit self, paragraphs: [Paragraph], scene: Size?) {
  claim @element_count == old @element_count + paragraphs.size
  claim marks_on(@lines) == marks_on(old @lines) + body_marks(paragraphs, scene, old @element_count)
  claim every element: Size {
    @page_breaks.has(element)
      == ((old @page_breaks).has(element)
        or is_page_break_at(paragraphs, element - old @element_count))
  }

  for at, paragraph in paragraphs {
    invariant @element_count == old @element_count + at
    invariant every each: Size {
      @page_breaks.has(each)
        == ((old @page_breaks).has(each)
          or is_page_break_at(paragraphs[..at], each - old @element_count))
    }

    element = @element_count
    name = if paragraph is :speech(speaker, _) {
      set(:speaker, marked_as_continued(speaker), scene, element)
    } else {
      none
    }

    if paragraph is :page_break { @page_breaks.add(element) }
    @add_element(set_paragraph(paragraph, scene, element), name, scene)
  }
}

// Whether the writer put a page break between lines[at] and the line before it.
pub fn Galley.has_page_break_above(self, at: Size) -> Bool {
  require 0 < at < @lines.size
  claim result == @is_under_page_break(at)

  for element in @lines[at - 1].element..@lines[at].element {
    if @page_breaks.has(element) { return true }
  }

  false
}

fn Galley.add_element(
  edit self,
  take lines: List<Line>,
  take continued_name: List<Line>?,
  scene: Size?,
) {
  proved require is_element(lines, scene, @element_count)
  proved require match continued_name {
    some(name) => are_names_for(name, scene, @element_count)
      and repeats(name, speaker_of(lines, @element_count))
    none => every line in lines { not line.is_spoken() }
  }

  claim marks_on(@lines) == marks_on(old @lines) + marks_on(old lines)
  claim @element_count == old @element_count + 1

  prove speaker_of(@lines, @element_count).is_empty()
  prove every element, _ in @continued_names { speaker_of(lines, element).is_empty() }
  if take continued_name is some(name) { @continued_names[@element_count] = name }
  @lines.append(lines)
  @element_count += 1
}

fn set_paragraph(paragraph: Paragraph, scene: Size?, element: Size) -> List<Line> {
  claim marks_on(result) == paragraph_marks(paragraph, scene, element)
  claim is_element(result, scene, element)
  claim match paragraph {
    :speech(speaker, _) => ink_on(speaker_of(result, element)) == ink(speaker)
    :action(_) | :transition(_) | :page_break => every line in result { not line.is_spoken() }
  }

  var lines = List<Line>()
  match paragraph {
    :action(texts) => for text in texts { lines.append(set(:action, text, scene, element)) }
    :transition(texts) => for text in texts { lines.append(set(:transition, text, scene, element)) }
    :speech(speaker, texts) => {
      lines = set(:speaker, speaker, scene, element)
      for text in texts {
        lines.append(set(style_in_speech(text), text, scene, element))
      }
    }
    :page_break => {}
  }

  lines
}

// A line such as "(low) Come here (now)" is dialogue, since its first bracket closes early.
fn style_in_speech(text: Str) -> Style {
  claim result == spoken_style(text)

  if text.starts_with("(") and text.find(')') == text.size - 1 { :parenthetical } else { :dialogue }
}

fn set(style: Style, text: Str, scene: Size?, element: Size) -> List<Line> {
  claim result.map(line => line.text) == wrap(text, style.width)
  claim every line in result {
    line.style == style and line.scene == scene and line.element == element
  }

  claim marks_on(result) == marks(text, style, scene, element)
  claim is_element(result, scene, element) and ink_on(result) == ink(text)

  parts = wrap(text, style.width)
  lines = parts.map(part => Line { style, text: part, scene, element })
  proof marks_of_run(lines, parts, style, scene, element)
  lines
}

fn marked_as_continued(name: Str) -> Text {
  claim ink(result) == ink(name) or ink(result) == ink(name) + ink(" (CONT'D)")

  is_marked = ["(CONT'D)", "(CONT’D)"].any(mark => name.upper_ascii().contains(mark))
  if is_marked { return name }
  marked = "{name} (CONT'D)"
  proof ink_adds_up(name, " (CONT'D)", marked)
  marked
}

pub spec fn Line.as_printed(self) -> [u8] {
  repeated_byte(' ', if @style is :transition { 60 - width_of(@text) } else { @style.indent })
    + @text
}

// The line as it's printed. A transition is set against the right margin.
pub fn Line.indented(self) -> Text {
  // **Nothing runs off the side of the page.** Only spaces are added, and accents move nothing.
  claim if width_of(@text) <= @style.width { width_of(result) <= 60 }
  claim result == @as_printed()

  spaces = if @style is :transition { @style.width - measure_width(@text) } else { @style.indent }
  indent(@text, spaces)
}
