// Reads a script with the room's Python module, legacy/scriptlen.py. parser.py answers the port.
import ./problem { Problem }
import ./visible { as_seen }

pub type Paragraph =
  | action(lines: List<Text>)
  | speech(speaker: Text, lines: List<Text>)
  | transition(lines: List<Text>)
  | page_break

pub data Scene {
  number: Text,
  heading: Text,
  line: Size,  // Where the heading is in the script's file.
  paragraphs: List<Paragraph>,
  estimate: Size,  // The old length in eighths, from the scene's size in bytes.
}

// `line` is where the text is in the script's file.
pub data TitleLine { line: Size, text: Text }

// `opening` is whatever is printed before the first heading, such as FADE IN.
pub data Script { title_page: List<TitleLine>, opening: List<Paragraph>, scenes: List<Scene> }

pub data SyntaxProblem { line: Size, message: Text }

pub port Parser {
  parse(text: Str) readonly -> Script fails SyntaxProblem
}

pub fn read_script(text: Str) -> Script {
  // The script is just what the room's module made of the text.
  claim if succeeds {
    any Parser.parse(seen) returned parsed { seen == as_seen(text) and result == parsed }
  }

  // A schedule names scenes by number, so no two may share one.
  claim if succeeds { result.scenes.all_distinct(scene => scene.number) }

  script = Parser.parse(as_seen(text)) catch e { fail Problem.at(e.line, e.message) }
  if script.scenes.is_empty() {
    fail Problem { message: "there's no scene heading, such as INT. KITCHEN - DAY" }
  }

  var numbers = Set<Text>()
  for scene in script.scenes {
    if not numbers.add(scene.number) {
      fail Problem.at(scene.line, "there's already a scene {scene.number}")
    }
  }

  script
}
