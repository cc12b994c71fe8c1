import ./parser

fn galley_of(text: Str) -> Galley { Galley.of(parser.read_script(text)) }

fn Row.unindented(self) -> Text {
  match self {
    :written(line) => line.text
    :blank(_) => ""
  }
}

// Each page as one text, with a slash between its rows.
fn laid_out(text: Str, height: Size) -> List<Text> {
  paginate(galley_of(text), height).map(page => page.rows.map(row => row.unindented()).join("/"))
}

test "a page fills to its last row, and the next doesn't start with a blank" {
  expect laid_out("INT. A\n\na\n\nb\n\nc", 5) == ["INT. A//a//b", "c"]
}

test "a heading goes with the start of its scene" {
  expect laid_out("INT. A\n\na\n\nINT. B\n\nb", each(5, 6)) == ["INT. A//a", "INT. B//b"]
  expect laid_out("INT. A\n\na\n\nINT. B\n\nADE\nb", 7) == ["INT. A//a", "INT. B//ADE/b"]
}

test "a name goes with its parenthetical and its first words" {
  expect laid_out("INT. A\n\na\n\nADE\n(low)\nb", each(5, 6)) == ["INT. A//a", "ADE/(low)/b"]
}

test "action is split with two lines on each side" {
  expect laid_out("INT. A\n\na\n\nb\nc\nd", 6) == ["INT. A//a", "b/c/d"]
  expect laid_out("INT. A\n\na\n\nb\nc\nd\ne", each(6, 7)) == ["INT. A//a//b/c", "d/e"]
}

test "a transition doesn't start a page" {
  expect laid_out("INT. A\n\na\n\nb\n\nCUT TO:", 6) == ["INT. A//a", "b//CUT TO:"]
}

test "an empty scene's heading ends a page only if nothing else can" {
  expect laid_out("INT. A\n\na\n\nINT. B\n\nINT. C\n\nc", 5) == ["INT. A//a", "INT. B//INT. C//c"]
  expect laid_out("INT. A\nINT. B\nINT. C\nINT. D", 5) == ["INT. A//INT. B//INT. C", "INT. D"]
}

test "a heading that leaves no room for its scene is refused" {
  expect laid_out("INT. A\n\na\n\nINT. {"x".repeat(200)}\n\nb", 6) fails TooTall { scene: 1 }
}
