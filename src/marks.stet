// What claims compare a layout with: a script's letters, each with the labels that it should have.
// None of this depends on where lines wrap or pages end.
part of galley

// A letter other than a space, with its accents.
pub spec data Mark { glyph: [Char], style: Style, scene: Int?, element: Int }

spec fn marks(text: Str, style: Style, scene: Int?, element: Int) -> [Mark] {
  ink(text).map(glyph => Mark { glyph, style, scene, element })
}

// The marks that lines have, going by their own labels.
pub spec fn marks_on(lines: [Line]) -> [Mark] {
  lines.flat_map(line => marks(line.text, line.style, line.scene, line.element))
}

// The marks that a script should have, going by where each letter is in it.
pub spec fn script_marks(script: Script) -> [Mark] {
  marks_before_scene(script, script.scenes.size)
}

spec fn marks_before_scene(script: Script, position: Int) -> [Mark] {
  scene = script.scenes.get(position - 1) else return body_marks(script.opening, none, 0)
  element = heading_element(script, position - 1)
  marks_before_scene(script, position - 1)
    + marks(scene.heading, :heading, position - 1, element)
    + body_marks(scene.paragraphs, position - 1, element + 1)
}

// Whether the element with this number is one of the script's page breaks.
pub spec fn is_page_break(script: Script, element: Int) -> Bool {
  is_page_break_before_scene(script, script.scenes.size, element)
}

spec fn is_page_break_before_scene(script: Script, position: Int, element: Int) -> Bool {
  scene = script.scenes.get(position - 1) else return is_page_break_at(script.opening, element)
  is_page_break_before_scene(script, position - 1, element)
    or is_page_break_at(scene.paragraphs, element - heading_element(script, position - 1) - 1)
}

spec fn is_page_break_at(paragraphs: [Paragraph], at: Int) -> Bool {
  paragraphs.get(at) is some(:page_break)
}

spec fn heading_element(script: Script, position: Int) -> Int {
  script.opening.size + script.scenes.first_items(position).sum(scene => 1 + scene.paragraphs.size)
}

spec fn body_marks(paragraphs: [Paragraph], scene: Int?, first_element: Int) -> [Mark] {
  last = paragraphs.last() else return []
  rest = paragraphs[..paragraphs.size - 1]
  body_marks(rest, scene, first_element) + paragraph_marks(last, scene, first_element + rest.size)
}

spec fn paragraph_marks(paragraph: Paragraph, scene: Int?, element: Int) -> [Mark] {
  match paragraph {
    :action(texts) => texts.flat_map(text => marks(text, :action, scene, element))
    :transition(texts) => texts.flat_map(text => marks(text, :transition, scene, element))
    :speech(speaker, texts) => marks(speaker, :speaker, scene, element)
      + texts.flat_map(text => marks(text, spoken_style(text), scene, element))
    :page_break => []
  }
}

// A parenthetical opens with a bracket, and has just one that closes, at its end.
spec fn spoken_style(text: Str) -> Style {
  is_bracketed = text.get(0) == '('
    and every at, byte in text.bytes { (byte == ')') == (at == text.size - 1) }

  if is_bracketed { :parenthetical } else { :dialogue }
}

proof fn marks_of_run(lines: [Line], texts: [Text], style: Style, scene: Int?, element: Int) {
  require lines.map(line => line.text) == texts
  require every line in lines {
    line.style == style and line.scene == scene and line.element == element
  }

  claim ink_on(lines) == texts.flat_map(text => ink(text))
  claim marks_on(lines)
    == texts.flat_map(text => ink(text)).map(glyph => Mark { glyph, style, scene, element })

  if not lines.is_empty() {
    marks_of_run(lines[..lines.size - 1], texts[..lines.size - 1], style, scene, element)
  }
}
