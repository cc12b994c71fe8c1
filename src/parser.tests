// These tests call the real Python.
import random
import ./drawn

fn numbers_in(text: Str) -> List<Text> { read_script(text).scenes.map(scene => scene.number) }

fn paragraphs_in(text: Str) -> List<Paragraph> {
  read_script("INT. A\n{text}").scenes[0].paragraphs
}

// What each line was taken for, without its text.
fn kinds_in(text: Str) -> List<Text> {
  script = read_script(text) catch e { return [e.message] }
  var kinds: List<Text> = script.title_page.map(title => "title {title.line}")
  for scene in script.scenes {
    kinds.push("scene {scene.number} {scene.line}")
    kinds += scene.paragraphs.map(paragraph => match paragraph {
      :action(lines) => "action {lines.size}"
      :speech(_, lines) => "speech {lines.size}"
      :transition(lines) => "transition {lines.size}"
      :page_break => "page break"
    })
  }

  kinds
}

test "each kind of paragraph comes across, with its tone marks" {
  script = read_script("FADE IN:\n\nINT. BUKA #4a#\n\nRain.\n\nỌLÁ\n(low)\nẸ ṣé.\n\nCUT TO:\n")
  expect script.opening == [:action(["FADE IN:"])]
  expect script.scenes == [
    Scene {
      number: "4A",
      heading: "INT. BUKA",
      line: 3,
      paragraphs: [
        :action(["Rain."]),
        :speech("ỌLÁ", ["(low)", "Ẹ ṣé."]),
        :transition(["CUT TO:"]),
      ],
      estimate: 1,
    },
  ]
}

expect read_script("") fails Problem {
  message: "there's no scene heading, such as INT. KITCHEN - DAY",
}

// Headings and their numbers

test "a heading's two numbers have to be the same, apart from case" {
  front = each("3", "03", "30", "3A")
  end = each("3", "30", "3a", "3B", "3.")
  text = "Rain.{each("\n\n", "\nWind.\n")}{front}. INT. CAR #{end}#"
  if front == end.upper_ascii() {
    expect read_script(text).scenes.map(scene => (scene.number, scene.heading))
      == [(front, "INT. CAR")]
  } else {
    expect read_script(text) fails Problem {
      message: "line 3: this heading is numbered {front} in front, but {end.upper_ascii()} at its end",
    }
  }
}

expect read_script("INT. A #2#\nINT. B #1#\nINT. C") fails Problem {
  message: "line 3: there's already a scene 2",
}

test "putting in a lettered scene anywhere changes no other scene's number" (seed: u64) {
  var rng = random.new(seed)
  script = drawn.script(edit rng)
  elements = script.elements.map(element => element.fountain() + "\n")
  at = rng.below(elements.size + 1)
  heading = drawn.one_of(edit rng, ["7Z. INT. NEW", "INT. NEW #7Z#", ".NEW #z7#"])
  numbers = numbers_in("{elements[..at].join("")}{heading}\n\n{elements[at..].join("")}")
  expect numbers.size == script.numbers.size + 1
  expect numbers.filter(number => not number.has('Z')) == numbers_in(script.fountain())
}

test "only a number that's all digits is counted on from, however long it is" {
  (written, next) = each(
    ("0", "1"),
    ("007", "8"),
    ("099", "100"),
    ("1909", "1910"),
    ("A", "1"),
    ("4.1", "1"),
    ("4-5", "1"),
    ("-4", "1"),
  )
  expect numbers_in("INT. A #{written}#\nINT. B") == [written, next]
}

expect numbers_in("{"9".repeat(5000)} INT. A\nINT. B")[1] == "1" + "0".repeat(5000)

test "a doubtful line under a heading or inside a paragraph is text" {
  script = read_script("INT. SHOP\nEST. 1962, says the sign.\n\nThe other sign:\nEST. 1970")
  expect script.scenes.map(scene => scene.paragraphs)
    == [[:action(["EST. 1962, says the sign."]), :action(["The other sign:", "EST. 1970"])]]
}

// Comments

expect read_script("INT. A\n[[") fails Problem {
  message: "line 2: a comment is never closed with ]]",
}

test "a note that's left open doesn't run on to the end of the next one" {
  text = "INT. A\n\nRain. [[fix this\n\nINT. B\n\nFog. [[too slow?]]\n\nINT. C"
  expect read_script(text) fails Problem {
    message: "line 3: a comment isn't closed with ]] before the next one opens, on line 7",
  }
}

// Title pages, sections and synopses

test "only a key in the script's first line starts a title page" {
  first = each("Series of shots:", "Episodes: 4", "Episode 4")
  expect read_script("{first}\n\nSeries: Eko\n\nINT. A").opening
    == [:action([first]), :action(["Series: Eko"])]
}

test "a line of action that starts with a hashtag isn't a section" {
  script = read_script("INT. A\n#EndSARS trends on every phone.\n\n#\n\n#1 on the list is rice.")
  expect script.scenes[0].paragraphs
    == [:action(["#EndSARS trends on every phone."]), :action(["#1 on the list is rice."])]
}

test "a synopsis right under a heading isn't printed, and doesn't hide the speech below it" {
  script = read_script("INT. A\n= They meet.\nADE\nNo.")
  expect script.scenes[0].paragraphs == [:speech("ADE", ["No."])]
}

test "any other line that starts with = is still a synopsis" {
  line = each("=", "==", "=== Act two", "= = =", "=== ===", "===.", "==[[=]]")
  expect paragraphs_in("\n{line}\n\nRain.") == [:action(["Rain."])]
}

// Page breaks

test "three or more = are a page break, with any comments, and spaces at their ends" {
  above = each("", "\n", "# Act two\n", "[[check]]\n")
  line =
    each("===", "========", " \t===\u{a0}", "/* ad */ === [[break]]", "=[[x]]==", "=\u{200b}==")
  expect paragraphs_in("{above}{line}{each("\n", "\n\n")}ADE\nNo.")
    == [:page_break, :speech("ADE", ["No."])]
}

test "=== inside a paragraph is text" {
  expect paragraphs_in("Rain.\n===\n\nADE\n===\nNo.\n\n!===")
    == [:action(["Rain.", "==="]), :speech("ADE", ["===", "No."]), :action(["==="])]
}

test "a page break above a heading is in the scene before it" {
  script = read_script("FADE IN:\n\n===\nINT. A\n===\nINT. B")
  expect script.opening == [:action(["FADE IN:"]), :page_break]
  expect script.scenes.map(scene => scene.paragraphs.size) == [1, 0]
}

test "=== on a title page, or above it, leaves it a title page" {
  script = read_script("{each("", "===\n", "===\n\n")}Title: Eko\n===\nEpisode: 4\n\nINT. A")
  expect script.title_page.map(line => line.text) == ["Title: Eko", "===", "Episode: 4"]
  expect script.opening.is_empty()
}

// Invisible characters, spaces and line breaks

test "a byte-order mark from joining two files doesn't hide a heading" {
  act = "\u{feff}INT. A\n\nRain.\n\n"
  expect read_script(act + act).scenes.size == 2
}

test "no invisible character changes what kind of line a line is" {
  text = each(
    "Title: Èkó\n\n2 INT. É #2#\n\nÉ (é)\né\n \né\n\n===\n\n# é\n= é\n\n.É\n/*é\n\né*/É TO:\n\n. é\n\n!É\né",
    // Where case is ignored, these letters pass for ASCII ones, and a joiner stays after them.
    "TİTLE: Eko\n\nınt. a\n\neſt. b\n\neﬆ. c",
    "INT. A\n\nEſt. 1962",
  )
  kinds = kinds_in(text)
  for char in drawn.invisible_and_control_runs().flat_map(run => run) {
    expect (char, kinds_in(drawn.riddled(text, char))) == (char, kinds)
  }
}

test "no kind of space changes what kind of line a line is" {
  text = each(
    "Draft date: 4\n\nRain.\nINT A\n2 EXT B\n3. I/E C #3#\nINT/EXT D\nEXT/INT E\n\nint f\n\nINT \n",
    "INT. A\n\nA (a) B\na\n \n === \n\n# a\n\nCUT TO: \n\n. a\n\nEST. 1 #7# ",
    "INT. A\n\nEst. 1962",
  )
  for space in drawn.spaces() {
    expect (space, kinds_in(text.replace(" ", space.text))) == (space, kinds_in(text))
  }
}

test "a word processor's soft line break ends a line" {
  script = read_script("INT. A\n\nADE{each("\u{2028}", "\u{b}")}No.")
  expect script.scenes[0].paragraphs == [:speech("ADE", ["No."])]
}
