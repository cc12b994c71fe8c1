// Sets a script as one long run of lines, before it's broken into pages.
import ./parser { Paragraph, Script }
import ./wrapping { Width, indent, measure_width, width_of, wrap }

// The usual screenplay measures, in columns of 12-point Courier from the left margin.
pub table Style | indent: Size | width: Width {
  heading       | 0            | 60
  action        | 0            | 60
  speaker       | 22           | 38
  parenthetical | 16           | 25
  dialogue      | 10           | 35
  transition    | 0            | 60
}

pub data Line {
  style: Style,
  text: Text,
  scene: Size?,  // A position among the script's scenes, or none before the first heading.

  // The lines of one heading, speech, transition or paragraph of action share a block number.
  block: Size,
}

pub data Galley {
  lines: List<Line> = [],

  // For each speech's block, the name that would head a page on which it carries on.
  continued_names: Map<Size, List<Line>> = Map(),
}

pub fn Galley.of(script: Script) -> Galley {
  var galley = Galley {}
  for paragraph in script.opening { galley.add_paragraph(paragraph, none) }
  for position, scene in script.scenes {
    galley.lines.append(set(:heading, scene.heading, position, galley.lines.size))
    for paragraph in scene.paragraphs { galley.add_paragraph(paragraph, position) }
  }

  galley
}

fn Galley.add_paragraph(edit self, paragraph: Paragraph, scene: Size?) {
  block = @lines.size
  match paragraph {
    :action(texts) => for text in texts { @lines.append(set(:action, text, scene, block)) }
    :transition(text) => @lines.append(set(:transition, text, scene, block))
    :speech(speaker, texts) => {
      @continued_names[block] = set(:speaker, marked_as_continued(speaker), scene, block)
      @lines.append(set(:speaker, speaker, scene, block))
      for text in texts {
        @lines.append(set(style_in_speech(text), text, scene, block))
      }
    }
  }
}

// A line such as "(low) Come here (now)" is dialogue, since its first bracket closes early.
fn style_in_speech(text: Str) -> Style {
  if text.starts_with("(") and text.find(')') == text.size - 1 { :parenthetical } else { :dialogue }
}

fn set(style: Style, text: Str, scene: Size?, block: Size) -> List<Line> {
  wrap(text, style.width).map(part => Line { style, text: part, scene, block })
}

fn marked_as_continued(name: Str) -> Text {
  is_marked = ["(CONT'D)", "(CONT’D)"].any(mark => name.upper_ascii().contains(mark))
  if is_marked { name } else { "{name} (CONT'D)" }
}

// The line as it's printed. A transition is set against the right margin.
pub fn Line.indented(self) -> Text {
  // **Nothing runs off the side of the page.** Only spaces are added, and accents move nothing.
  claim if width_of(@text) <= @style.width { width_of(result) <= 60 }
  claim result
    == " ".repeat(if @style is :transition { 60 - width_of(@text) } else { @style.indent }) + @text

  spaces = if @style is :transition { @style.width - measure_width(@text) } else { @style.indent }
  indent(@text, spaces)
}
