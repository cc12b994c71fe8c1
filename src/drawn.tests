// Draws scripts, blocks and schedules at random. A script is kept as the parts that it's typed
// from, so that a test knows what should be printed without asking the parser or the galley.
import random { Rng }
import unicode
import ./model

// A letter with its accents, and the room that it takes, which is written here by hand.
pub data Letter { text: Text, columns: Int = 1 }

pub type Kind = heading | action | speaker | parenthetical | dialogue | transition

// One line of the script's file. `before` and `after` are marks, such as a number, that don't
// print.
pub data Typed {
  kind: Kind,
  letters: List<Letter>,
  before: Text = "",
  after: Text = "",
  is_doubtful: Bool = false,
}

// A heading, a speech, a transition or a paragraph of action.
pub data Element { scene: Int?, lines: List<Typed> }

// `page_breaks` has the element that's below each page break, or the number of elements for one at
// the end.
pub data Drawn { elements: List<Element>, numbers: List<Text>, page_breaks: List<Int> = [] }

pub fn spelled(letters: [Letter]) -> Text { letters.map(letter => letter.text).join("") }
pub fn ascii(text: Str) -> List<Letter> { text.char_list().map(char => Letter { text: "{char}" }) }

// Each of Unicode's spaces. The ideographic one is as wide as the letters that it goes with.
pub fn spaces() -> List<Letter> {
  runs_with("Zs")
    .flat_map(run => run)
    .map(char => Letter { text: "{char}", columns: if char == '\u{3000}' { 2 } else { 1 } })
}

// There's no t, since a line that starts with "int " is a heading.
const small_letters: List<Letter> = ascii("abdeilnorsuy-") + [
  Letter { text: "\u{1ecd}\u{300}" },
  Letter { text: "e\u{323}\u{301}" },
  Letter { text: "\u{1e63}" },
  Letter { text: "日", columns: 2 },
]

const capitals: List<Letter> =
  ascii("ABDLMRU") + [Letter { text: "\u{1ecc}\u{300}" }, Letter { text: "E\u{323}\u{301}" }]

// A heading that starts with one of these may have its number in front.
const places: List<Text> = ["INT", "EXT", "I/E", "INT/EXT", "EXT/INT", "INT./EXT", "EXT./INT"]

// Action or dialogue may start with one of these, and not be a heading or a section.
const near_misses: List<Text> = [
  "2 ext. a",
  "3. Int. a",
  "3 EST. a",
  "3.INT. a",
  "3.. INT. a",
  "12a EXT. a",
  "A12 EXT. a",
  "3 INTO a",
  "EXT/INTO a",
  "SCENE 4: INT. a",
  "#a",
  "###a",
  "#1 a",
]

pub fn one_of(edit rng: Rng, texts: [Text]) -> Text { texts[rng.below(texts.size)] }

// The start of a line that could be action or a heading.
pub fn doubtful_start(edit rng: Rng) -> Text {
  est = one_of(edit rng, ["EST.", "Est.", "est.", "eST."]) + " ".repeat(rng.below(3))
  "{one_of(edit rng, [est, "."])}{rng.below(10)}"
}

// Usually up to `usual`, and now and then up to `rare`.
fn some_count(edit rng: Rng, usual: Int, rare: Int) -> Int {
  1 + rng.below(if rng.chance(0.1) { rare } else { usual })
}

fn words(edit rng: Rng, alphabet: [Letter], count: Int) -> List<Letter> {
  var letters = List<Letter>()
  for index in 0..count {
    if index > 0 {
      letters.append(ascii(if rng.chance(0.05) { "  " } else { " " }))
    }

    for _ in 0..1 + rng.below(if rng.chance(0.02) { 70 } else { 7 }) {
      letters.push(alphabet[rng.below(alphabet.size)])
    }
  }

  letters
}

// Up to two brackets to follow a name, each of which may have more capitals after it.
fn brackets(edit rng: Rng) -> List<Letter> {
  var letters = List<Letter>()
  for _ in 0..rng.below(3) {
    letters += ascii(one_of(edit rng, [" (", "(", " (V.O. ("]))
    letters += words(edit rng, small_letters, 1) + ascii(")")
    if rng.chance(0.3) { letters += ascii(" 2 ") + words(edit rng, capitals, 1) }
  }

  letters
}

// A line that would be a name, but for one small letter outside its brackets.
fn near_name(edit rng: Rng) -> List<Letter> {
  small = Letter { text: one_of(edit rng, ["a", "\u{1ecd}"]) }
  words(edit rng, capitals, 1) + brackets(edit rng) + [small] + brackets(edit rng)
}

fn typed(edit rng: Rng, kind: Kind) -> Typed {
  if kind is :action and rng.chance(0.15) { return Typed { kind, letters: near_name(edit rng) } }
  count = some_count(edit rng, if kind is :action | :dialogue { 12 } else { 2 }, 14)
  letters = match kind {
    :heading => words(edit rng, capitals, count)
    :speaker => words(edit rng, capitals, count)
      + brackets(edit rng)
      + ascii(if rng.chance(0.1) { " (never closed" } else { "" })
    :transition => words(edit rng, capitals, count) + ascii(" TO:")
    :parenthetical => ascii("(") + words(edit rng, small_letters, count) + ascii(")")
    :action | :dialogue => words(edit rng, small_letters, count)
  }

  if kind is not :action | :dialogue or rng.chance(0.9) { return Typed { kind, letters } }
  if rng.chance(0.5) {
    return Typed { kind, letters: ascii(one_of(edit rng, near_misses)) + letters }
  }

  Typed { kind, letters: ascii("{doubtful_start(edit rng)}a") + letters, is_doubtful: true }
}

// The number is typed at either end, or both. If the parser should work it out, it may be at
// neither.
fn heading(edit rng: Rng, number: Str, is_implied: Bool) -> Typed {
  place = one_of(edit rng, places) + one_of(edit rng, [". ", " "])
  space = rng.choice(spaces()) else panic("there are some")
  doubtful = doubtful_start(edit rng)
  others = [place.lower_ascii(), "EST. ", ".", doubtful]
  start = if rng.chance(0.6) { place } else { one_of(edit rng, others) }
  var line = typed(edit rng, :heading)
  opening = ascii(start.trim_prefix("."))
  line.letters = opening.map(letter => if letter.text == " " and rng.chance(0.5) {
    space
  } else {
    letter
  }) + line.letters

  if start.starts_with(".") { line.before = "." }
  if is_implied and start != doubtful and rng.chance(0.7) { return line }
  if start == place and rng.chance(0.6) {
    line.before = "{number}{one_of(edit rng, [" ", ". ", "   ", ".\t", "\u{a0}"])}"
  }

  if line.before is "" | "." or rng.chance(0.3) { line.after = " #{number.lower_ascii()}#" }
  line
}

fn paragraph(edit rng: Rng) -> List<Typed> {
  if rng.chance(0.1) {
    return List.filled_by(some_count(edit rng, 1, 4), _ => typed(edit rng, :transition))
  }

  is_speech = rng.chance(0.6)
  var lines = List<Typed>()
  if is_speech { lines.push(typed(edit rng, :speaker)) }
  for _ in 0..some_count(edit rng, 3, if rng.chance(0.2) { 70 } else { 8 }) {
    kind: Kind = if not is_speech {
      :action
    } else if rng.chance(0.25) {
      :parenthetical
    } else {
      :dialogue
    }

    lines.push(typed(edit rng, kind))
  }

  if lines[0].is_doubtful { lines[0].before = "!" }
  lines
}

// A few pages, in which some scenes are only a heading and some speeches are taller than a page.
pub fn script(edit rng: Rng) -> Drawn {
  var elements = List<Element>(), numbers = List<Text>()
  for _ in 0..rng.below(3) {
    elements.push(Element { scene: none, lines: paragraph(edit rng) })
  }

  // The numbers count on from the last that's all digits, or jump up or down to a fresh run.
  var next = 1, jumps: List<Int> = [19, 40, 98, 200, 998]
  rng.shuffle(edit jumps)
  for scene in 0..1 + rng.below(10) {
    var number: Text = "{next}", is_implied = false
    if rng.chance(0.3) {
      number = "{scene}{one_of(edit rng, ["A", "AB"])}"
    } else if rng.chance(0.2) and jumps.pop() is some(jump) {
      number = "{jump}"
      next = jump + 1
    } else {
      is_implied = true
      next += 1
    }

    elements.push(Element { scene, lines: [heading(edit rng, number, is_implied)] })
    numbers.push(number)
    for _ in 0..rng.below(7) { elements.push(Element { scene, lines: paragraph(edit rng) }) }
  }

  Drawn { elements, numbers }
}

// The same, with a few page breaks or many. Each is as likely under a heading as anywhere else.
pub fn script_with_page_breaks(edit rng: Rng) -> Drawn {
  var drawn = script(edit rng)
  for _ in 0..some_count(edit rng, 6, 60) {
    drawn.page_breaks.push(rng.below(drawn.elements.size + 1))
  }

  drawn
}

// The element's lines in the script's file. A transition is forced if it has several.
pub fn Element.fountain(self) -> Text {
  var text = ""
  for line in @lines {
    if line.kind is :transition and @lines.size > 1 { text.add("> ") }
    text.add("{line.before}{spelled(line.letters)}{line.after}\n")
  }

  text
}

pub fn Drawn.fountain(self) -> Text {
  var text = ""
  for at in 0..=@elements.size {
    text.add("===\n\n".repeat(@page_breaks.count(below => below == at)))
    if @elements.get(at) is some(element) { text.add(element.fountain() + "\n") }
  }

  text
}

pub fn Drawn.follows_heading(self, at: Int) -> Bool {
  at > 0 and @elements[at - 1].lines[0].kind is :heading
}

// A heading in capitals needs no blank line above it, and nor does a paragraph under any heading.
pub fn Drawn.needs_blank_above(self, at: Int) -> Bool {
  first = @elements[at].lines[0]
  if first.kind is not :heading { return not @follows_heading(at) }
  start = spelled(first.letters.first_items(3))
  first.before == "." or start is not "INT" | "EXT" | "I/E" | "EST"
}

// The runs of characters that have one of Unicode's properties.
pub fn runs_with(property: Str) -> List<List<Char>> {
  ends = unicode.property_ranges(property) else panic("Unicode has no such property")
  ends.chunks(2).map(run => {
    List.filled_by(run[1] - run[0] + 1, at => Char.of(u32(run[0] + at)) else panic("a surrogate"))
  })
}

pub fn invisible_and_control_runs() -> List<List<Char>> {
  runs_with("Default_Ignorable_Code_Point") + [['\0', '\u{c}']]
}

// The joiners, tags and variation selectors, which stay after a character that isn't ASCII.
pub fn shaping_chars() -> Set<Char> {
  runs = runs_with("Join_Control") + runs_with("Variation_Selector")
  tags = runs_with("Emoji_Component").filter(run => run[0] == '\u{e0020}')
  Set.of((runs + tags).flat_map(run => run))
}

// The text with `char` at its start, and after each of its characters.
pub fn riddled(text: Str, char: Char) -> Text {
  "{char}" + text.char_list().map(each => "{each}{char}").join("")
}

// The same text to the eye, with what pasting can bring along. A joiner or a variation selector is
// put only where there's nothing for it to shape.
pub fn pasted(edit rng: Rng, text: Str) -> Text {
  runs = invisible_and_control_runs()
  shaping = shaping_chars()

  // A text never has both CR and LF alone, since two of those in a row would be one CRLF.
  line_end = one_of(edit rng, ["\n", "\r"])
  var out = ""
  for char in text.chars {
    if rng.chance(0.1) {
      run = runs[rng.below(runs.size)]
      unseen = run[rng.below(run.size)]
      if (out.bytes.last() else 0) < 128 or not shaping.has(unseen) { out.push_char(unseen) }
    }

    if char == '\n' {
      out.add(one_of(edit rng, [line_end, "\r\n", "\u{b}", "\u{85}", "\u{2028}", "\u{2029}"]))
    } else {
      out.push_char(char)
    }
  }

  out
}

// A note or a cut on one line or several, none of them blank.
fn comment(edit rng: Rng) -> Text {
  var inside = one_of(edit rng, ["", "too slow?"])
  for _ in 0..rng.below(3) {
    inside.add(one_of(edit rng, ["\nINT. CUT", "\n  no ", "\n==="]))
  }

  inside.add(one_of(edit rng, ["", "\n", "\n "]))
  if rng.chance(0.5) { "[[{inside}]]" } else { "/*{inside}*/" }
}

// The same line with comments anywhere in it, even inside a word. Also returns how many line breaks
// there are before its text starts.
pub fn commented(edit rng: Rng, line: Str) -> (Text, Int) {
  var out = "", line_breaks_before: Int? = none
  for at, char in line.char_list() {
    while rng.chance(if at == 0 { 0.3 } else { 0.05 }) { out.add(comment(edit rng)) }
    if line_breaks_before is none and not char.is_space() { line_breaks_before = out.count("\n") }
    out.push_char(char)
  }

  if rng.chance(0.2) { out.add(comment(edit rng)) }
  (out, line_breaks_before else panic("a blank line with a comment in it isn't blank"))
}

const title_keys: List<Text> = [
  "Title", "Episode", "Series", "Credit", "Author", "Authors", "Source", "Draft date", "Contact",
]

pub fn title_page(edit rng: Rng) -> Text {
  var text = ""
  for key in rng.sample(title_keys, rng.between(1, 4)) {
    text.add(one_of(edit rng, [key, key.upper_ascii(), key.lower_ascii()]))
    text.add(one_of(edit rng, [": 4\n", ":Eko\n", ":\n  EST. 1962\nBlue pages\n"]))
  }

  text
}

// `text` is what its file holds, which is a title page and then the script.
pub data Episode { number: Int, script: Drawn, file: Text, text: Text }

// A few episodes, in order of number, whose scene numbers are likely to clash.
pub fn block(edit rng: Rng) -> List<Episode> {
  var episodes = List<Episode>()
  for number in rng.sample([0, 1, 2, 9, 10, 11, 100, 9999], rng.between(1, 3)).sorted() {
    drawn = if rng.chance(0.5) { script(edit rng) } else { script_with_page_breaks(edit rng) }
    file = "{number}{one_of(edit rng, [".fountain", "csv", ".csv.txt"])}"
    title = one_of(edit rng, ["Episode: ", "Title: Eko\nEPISODE:", "Series: 7\nepisode:  "])
      + number.zero_pad(rng.between(1, 4))
      + one_of(edit rng, ["", " 2", " - The Key\nDraft date: 4"])
    text = pasted(edit rng, "{title}\n\n") + drawn.fountain()
    episodes.push(Episode { number, script: drawn, file, text })
  }

  episodes
}

// Each allowance is within an eighth of the day's old or new total, where a verdict changes.
pub fn shoot(edit rng: Rng, lengths: [model.Length]) -> List<model.Day> {
  var days = List<model.Day>()
  for number in 1..=rng.between(1, 4) {
    scenes = rng.sample(List.filled_by(lengths.size, scene => scene), rng.below(lengths.size + 1))
    is_by_estimate = rng.chance(0.5)
    total =
      scenes.sum(scene => if is_by_estimate { lengths[scene].before } else { lengths[scene].now })
    name = if rng.chance(0.5) { "Ọjọ\u{301} {number}" } else { "Day {number}" }
    days.push(model.Day { name, allowance: max(0, total + rng.below(3) - 1), scenes })
  }

  days
}

// `names` has each scene as the schedule spells it.
pub fn schedule(edit rng: Rng, days: [model.Day], names: [Text]) -> Text {
  var csv = "day,allowance,scenes\n"
  for day in days {
    allowance = if rng.chance(0.5) { model.in_pages(day.allowance) } else { "{day.allowance}/8" }
    numbers = day.scenes.map(scene => names[scene].lower_ascii())
    csv.add("{day.name},{allowance},\"{numbers.join(if rng.chance(0.5) { " " } else { ", " })}\"\n")
  }

  csv
}
