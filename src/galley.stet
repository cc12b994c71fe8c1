// Sets a script as one long run of lines, before it's broken into pages.
part marks

import ./parser { Paragraph, Script }
import ./wrapping { Width, indent, ink, is_line, measure_width, width_of, wrap }

// The usual screenplay measures, in columns of 12-point Courier from the left margin.
pub table Style | indent: Size | width: Width {
  heading       | 0            | 60
  action        | 0            | 60
  speaker       | 22           | 38
  parenthetical | 16           | 25
  dialogue      | 10           | 35
  transition    | 0            | 60
}

pub data Line {
  style: Style,
  text: Text,
  scene: Size?,  // A position among the script's scenes, or none before the first heading.

  // A block is a heading, a speech, a transition or a paragraph of action. They're numbered in the
  // script's order.
  block: Size,
}

pub data Galley {
  lines: List<Line> = [],
  block_count: Size = 0,

  // For each speech's block, the name that would head a page on which it carries on.
  continued_names: Map<Size, List<Line>> = Map(),
}

pub fn Galley.of(script: Script) -> Galley {
  // **The lines have each of the script's letters once, in order, and are rightly labeled.**
  claim marks_on(result.lines) == script_marks(script)

  var galley = Galley {}
  galley.add_paragraphs(script.opening, none)
  for position, scene in script.scenes {
    invariant galley.block_count == heading_block(script, position)
    invariant marks_on(galley.lines) == marks_before_scene(script, position)

    galley.add_block(set(:heading, scene.heading, position, galley.block_count))
    galley.add_paragraphs(scene.paragraphs, position)
  }

  galley
}

fn Galley.add_paragraphs(edit self, paragraphs: [Paragraph], scene: Size?) {
  claim @block_count == old @block_count + paragraphs.size
  claim marks_on(@lines) == marks_on(old @lines) + body_marks(paragraphs, scene, old @block_count)

  for at, paragraph in paragraphs {
    invariant @block_count == old @block_count + at
    invariant marks_on(@lines)
      == marks_on(old @lines) + body_marks(paragraphs[..at], scene, old @block_count)

    block = @block_count
    if paragraph is :speech(speaker, _) {
      @continued_names[block] = set(:speaker, marked_as_continued(speaker), scene, block)
    }

    @add_block(set_paragraph(paragraph, scene, block))
  }
}

fn Galley.add_block(edit self, take lines: List<Line>) {
  claim marks_on(@lines) == marks_on(old @lines) + marks_on(old lines)

  @lines.append(lines)
  @block_count += 1
}

fn set_paragraph(paragraph: Paragraph, scene: Size?, block: Size) -> List<Line> {
  claim marks_on(result) == paragraph_marks(paragraph, scene, block)

  var lines = List<Line>()
  match paragraph {
    :action(texts) => for text in texts { lines.append(set(:action, text, scene, block)) }
    :transition(text) => lines = set(:transition, text, scene, block)
    :speech(speaker, texts) => {
      lines = set(:speaker, speaker, scene, block)
      for text in texts { lines.append(set(style_in_speech(text), text, scene, block)) }
    }
  }

  lines
}

// A line such as "(low) Come here (now)" is dialogue, since its first bracket closes early.
fn style_in_speech(text: Str) -> Style {
  claim result == spoken_style(text)

  if text.starts_with("(") and text.find(')') == text.size - 1 { :parenthetical } else { :dialogue }
}

fn set(style: Style, text: Str, scene: Size?, block: Size) -> List<Line> {
  claim result.map(line => line.text) == wrap(text, style.width)
  claim every line in result {
    line.style == style and line.scene == scene and line.block == block
  }

  claim marks_on(result) == marks(text, style, scene, block)

  parts = wrap(text, style.width)
  lines = parts.map(part => Line { style, text: part, scene, block })
  proof marks_of_run(lines, parts, style, scene, block)
  lines
}

fn marked_as_continued(name: Str) -> Text {
  is_marked = ["(CONT'D)", "(CONT’D)"].any(mark => name.upper_ascii().contains(mark))
  if is_marked { name } else { "{name} (CONT'D)" }
}

// The line as it's printed. A transition is set against the right margin.
pub fn Line.indented(self) -> Text {
  // **Nothing runs off the side of the page.** Only spaces are added, and accents move nothing.
  claim if width_of(@text) <= @style.width { width_of(result) <= 60 }
  claim result
    == " ".repeat(if @style is :transition { 60 - width_of(@text) } else { @style.indent }) + @text

  spaces = if @style is :transition { @style.width - measure_width(@text) } else { @style.indent }
  indent(@text, spaces)
}
