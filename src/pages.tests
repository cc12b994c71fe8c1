import ./parser

fn galley_of(text: Str) -> Galley { Galley.of(parser.read_script(text)) }

fn Row.unindented(self) -> Text {
  match self {
    :written(line) | :added(line) => line.text
    :blank(_) => ""
  }
}

// Each page as one text, with a slash between its rows.
fn laid_out(text: Str, height: Size) -> List<Text> {
  paginate(galley_of(text), height).map(page => page.rows.map(row => row.unindented()).join("/"))
}

test "a page fills to its last row, and the next doesn't start with a blank" {
  expect laid_out("INT. A\n\na\n\nb\n\nc", 5) == ["INT. A//a//b", "c"]
}

test "a heading goes with the start of its scene" {
  expect laid_out("INT. A\n\na\n\nINT. B\n\nb", each(5, 6)) == ["INT. A//a", "INT. B//b"]
  expect laid_out("INT. A\n\na\n\nINT. B\n\nADE\nb", 7) == ["INT. A//a", "INT. B//ADE/b"]
}

test "a name goes with its parenthetical and its first words" {
  expect laid_out("INT. A\n\na\n\nADE\n(low)\nb", each(5, 6)) == ["INT. A//a", "ADE/(low)/b"]
}

test "action is split with two lines on each side" {
  expect laid_out("INT. A\n\na\n\nb\nc\nd", 6) == ["INT. A//a", "b/c/d"]
  expect laid_out("INT. A\n\na\n\nb\nc\nd\ne", each(6, 7)) == ["INT. A//a//b/c", "d/e"]
}

test "a transition doesn't start a page" {
  expect laid_out("INT. A\n\na\n\nb\n\nCUT TO:", 6) == ["INT. A//a", "b//CUT TO:"]
}

test "an empty scene's heading ends a page only if nothing else can" {
  expect laid_out("INT. A\n\na\n\nINT. B\n\nINT. C\n\nc", 5) == ["INT. A//a", "INT. B//INT. C//c"]
  expect laid_out("INT. A\nINT. B\nINT. C\nINT. D", 5) == ["INT. A//INT. B//INT. C", "INT. D"]
}

test "a name whose speech has nothing to print is moved down too" {
  expect laid_out("INT. A\n\na\n\nADE\n\u{301}\n\nb", each(5, 6)) == ["INT. A//a", "ADE//b"]
}

test "a heading that leaves no room for its scene is refused" {
  expect laid_out("INT. A\n\na\n\nINT. {"x".repeat(200)}\n\nb", 6) fails TooTall { scene: 1 }
}

test "a speech that's split gets (MORE) and (CONT'D), which take room" {
  expect laid_out("INT. A\n\nADE\na\nb\nc\nd\ne\nf\ng\nh", 6)
    == ["INT. A//ADE/a/b/(MORE)", "ADE (CONT'D)/c/d/e/f/(MORE)", "ADE (CONT'D)/g/h"]
}

test "a name isn't marked as continued twice" {
  expect laid_out("INT. A\n\nADE (cont'd)\na\nb\nc\nd", 6)[1] == "ADE (cont'd)/c/d"
}

test "a speech of three lines isn't split" {
  expect laid_out("INT. A\n\na\n\nADE\nb\nc\nd", 7) == ["INT. A//a", "ADE/b/c/d"]
}

test "a page ends at ===, wherever on the page that is" {
  height = each(3..12)
  expect laid_out("INT. A\n\na\n\n===\n\nb", height) == ["INT. A//a", "b"]
  expect laid_out("INT. A\n\na\n\n===\n\nCUT TO:", height) == ["INT. A//a", "CUT TO:"]
}

test "what doesn't fit above === is split as usual, and the page break still holds" {
  expect laid_out("INT. A\n\na\n\nb\nc\nd\ne\n\n===\n\nf", each(6, 7))
    == ["INT. A//a//b/c", "d/e", "f"]
}

test "a paragraph that prints nothing doesn't get a page from the page breaks around it" {
  gap = "===\n\n{each("!", ">", "\u{301}", "@\n\u{301}")}\n\n===\n\n"
  expect laid_out("{gap}INT. A\n\na\n\n{gap}b\n\n{gap}", 9) == ["INT. A//a", "b"]
}

test "=== under a heading doesn't strand it, but ends the page above it" {
  above = each("", "===\n")
  gap = each("\n===\n", "\n\n===\n\n", "\n\n!\n\n===\n\n!\n\n===\n")
  expect laid_out("INT. A\n\na\n\n{above}INT. B{gap}b", each(3..12)) == ["INT. A//a", "INT. B//b"]
  expect laid_out("{above}INT. A{gap}ADE\na", 9) == ["INT. A//ADE/a"]
}

test "a heading of two lines goes down whole with the text under its ===" {
  long = "x".repeat(60)
  expect laid_out("a\n\nINT. {long}\n===\nb", each(4..9)) == ["a", "INT./{long}//b"]
}

test "an empty scene stays in the act that it ends" {
  expect laid_out("INT. A\n\na\n\nINT. B\n{each("===\nINT. C", "INT. C\n===")}\nc", 20)
    == ["INT. A//a//INT. B", "INT. C//c"]
  expect laid_out("INT. A\n\na\n\nINT. B\n===\n!", 20) == ["INT. A//a//INT. B"]
}

// Generated scripts are made of these.
table Piece     | text: Str {
  heading       | "\nINT. A\n"
  long_heading  | "\nINT. THE BACK OFFICE OF THE MINISTRY OF WORKS AND HOUSING - LATE NIGHT\n"
  action        | "\nRain.\n"
  speech        | "\nỌLÁ\nNo.\n"
  long_name     | "\nTHE PERMANENT SECRETARY'S SECOND ASSISTANT\n(low)\nNo.\n"
  line          | "And so on.\n"
  lines         | "One.\nTwo.\nThree.\n"
  parenthetical | "(beat)\n"
  transition    | "\nCUT TO:\n"
  page_break    | "\n===\n"
}

// The tallest opening above is two rows of heading, a blank, two of name, one more and (MORE).
type SmallHeight = Int where 7 <= it <= 16

test "as printed, nothing is stranded, lost or off the page" (
  pieces: List<Piece>,
  height: SmallHeight,
) {
  galley = galley_of("INT. A\n" + pieces.map(piece => piece.text).join("") + "\nThe end.")
  var written = List<Line>()
  for page in paginate(galley, height) {
    expect page.rows.size <= height and page.rows[0] is not :blank(_)
    for row in page.rows {
      if row is :written(line) { written.push(line) }
    }

    has_more = page.rows[page.rows.size - 1].unindented() == "(MORE)"
    :written(foot) = page.rows[page.rows.size - if has_more { 2 } else { 1 }]
      else panic("a page ends with the writer's words")
    expect foot.style is not :speaker
    if foot.style is :heading {
      expect galley.lines.all(line => line.scene != foot.scene or line.style is :heading)
    }
  }

  expect written == galley.lines
}
