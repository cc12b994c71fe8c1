// A slow, plain version of the command, written from README.md and NOTES.md. It starts from a drawn
// script's parts, and shares no code or constant with the program.
import ./drawn { Element, Drawn, Kind, Letter, Typed, ascii, spelled }

table margin_and_width(kind: Kind) -> (Int, Int) {
  :heading or :action or :transition => (0, 60)
  :speaker                           => (22, 38)
  :parenthetical                     => (16, 25)
  :dialogue                          => (10, 35)
}

fn room(letters: [Letter]) -> Int { letters.sum(letter => letter.columns) }

// Cuts each line at the margin, and then goes back to the end of a word, if there's one.
fn printed_lines(typed: Typed) -> List<Text> {
  (margin, width) = margin_and_width(typed.kind)
  var lines = List<Text>(), rest = typed.letters[..]
  while rest.find_where(letter => letter.text != " ") is some(start) {
    rest = rest[start..]
    var size = min(rest.size, width)
    while room(rest[..size]) > width { size -= 1 }
    if size < rest.size {
      size = rest[..size + 1].find_last_where(letter => letter.text == " ") else size
    }

    while rest[size - 1].text == " " { size -= 1 }
    indent = if typed.kind is :transition { 60 - room(rest[..size]) } else { margin }
    lines.push(" ".repeat(indent) + spelled(rest[..size]))
    rest = rest[size..]
  }

  lines
}

// `above` and `below` count the other lines of its element, apart from a name.
data Line { text: Text, kind: Kind, element: Int, above: Int, below: Int }

fn all_lines(script: Drawn) -> List<Line> {
  var lines = List<Line>()
  for index, element in script.elements {
    own = element.lines.flat_map(typed => printed_lines(typed).map(text => (text, typed.kind)))
    name_size = own.count(((_, kind)) => kind is :speaker)
    for at, (text, kind) in own {
      lines.push(Line {
        text,
        kind,
        element: index,
        above: at - name_size,
        below: own.size - at - 1,
      })
    }
  }

  lines
}

pub data Row { text: Text, scene: Int? }

fn page_of(script: Drawn, lines: [Line]) -> List<Row> {
  var rows = List<Row>()
  for at, line in lines {
    Element { scene, lines: typed } = script.elements[line.element]
    is_spoken = line.kind is :dialogue | :parenthetical
    if at == 0 and is_spoken {
      name = Typed { kind: :speaker, letters: typed[0].letters + ascii(" (CONT'D)") }
      for text in printed_lines(name) { rows.push(Row { text, scene }) }
    }

    if at > 0 and lines[at - 1].below == 0 { rows.push(Row { text: "", scene }) }
    rows.push(Row { text: line.text, scene })
    if at == lines.size - 1 and is_spoken and line.below > 0 {
      rows.push(Row { text: " ".repeat(22) + "(MORE)", scene })
    }
  }

  rows
}

// 2 for a good place to end a page, 1 for a last resort, and 0 for never.
fn merit(foot: Line, next: Line?) -> Int {
  top = next else return 2
  if foot.kind is :speaker { return 0 }
  if foot.kind is :heading {
    return if top.kind is :heading and foot.below == 0 { 1 } else { 0 }
  }

  if foot.below == 0 {
    return if top.kind is :transition { 1 } else { 2 }
  }

  if foot.kind is :parenthetical | :transition or foot.above < 1 or foot.below < 2 { 1 } else { 2 }
}

// The element that a page break puts at the top of a page. A heading stays with its scene's text.
fn element_at_top(script: Drawn, below: Int) -> Int {
  is_text = script.elements.get(below) is some(element) and element.lines[0].kind is not :heading
  if is_text and script.follows_heading(below) { below - 1 } else { below }
}

// Each act is laid out as if it were a whole script.
pub fn pages(script: Drawn) -> List<List<Row>> {
  tops = script.page_breaks.map(below => element_at_top(script, below))
  var acts = Map<Int, List<Line>>()
  for line in all_lines(script) {
    acts.get_or_insert(tops.count(top => top <= line.element), []).push(line)
  }

  acts.values().flat_map(lines => pages_of_act(script, lines))
}

fn pages_of_act(script: Drawn, lines: [Line]) -> List<List<Row>> {
  var laid_out = List<List<Row>>(), rest = lines[..]
  while not rest.is_empty() {
    var best = (0, 0)
    for size in 1..=min(rest.size, 56) {
      choice = (merit(rest[size - 1], rest.get(size)), size)
      if choice > best and page_of(script, rest[..size]).size <= 56 { best = choice }
    }

    laid_out.push(page_of(script, rest[..best.1]))
    rest = rest[best.1..]
  }

  laid_out
}

// Both lengths are in eighths.
pub data Length { name: Text, heading: Text, lines: Int, before: Int, now: Int }

fn nearest_eighth(amount: Int, per_eighth: Int) -> Int {
  var eighths = 1
  while 2 * (amount - eighths * per_eighth) >= per_eighth { eighths += 1 }
  eighths
}

pub fn lengths(script: Drawn) -> List<Length> {
  rows = pages(script).flat_map(page => page)
  List.filled_by(script.numbers.size, scene => {
    lines = rows.count(row => row.scene == scene)
    typed =
      script.elements.filter(element => element.scene == scene).flat_map(element => element.lines)
    bytes = typed.sum(line => spelled(line.letters).size)
    Length {
      name: script.numbers[scene],
      heading: spelled(typed[0].letters),
      lines,
      before: nearest_eighth(bytes, 150),
      now: nearest_eighth(lines, 7),
    }
  })
}

pub fn in_pages(eighths: Int) -> Text {
  if eighths == 0 { return "0" }
  "{eighths / 8} {eighths % 8}/8".trim_prefix("0 ").trim_suffix(" 0/8")
}

fn old_new_change(before: Int, now: Int) -> List<Text> {
  sign = ["-", "", "+"][(now - before).sign() + 1]
  [in_pages(before), in_pages(now), sign + in_pages((now - before).abs())]
}

// A day's name may have an acute accent, and no other cell that's padded has any.
fn cell_width(cell: Str) -> Int { cell.replace("\u{301}", "").char_count() }

// The four columns after the first are numbers, which are set to the right.
fn lined_up(rows: [List<Text>]) -> Text {
  var text = ""
  for row in rows {
    var line = ""
    for column, cell in row {
      widest = rows.map(other => cell_width(other.get(column) else "")).max() else 0
      gap = " ".repeat(widest - cell_width(cell))
      line.add(if 1 <= column <= 4 { "{gap}{cell}  " } else { "{cell}{gap}  " })
    }

    text.add(line.trim_end() + "\n")
  }

  text
}

pub fn scene_report(script: Drawn) -> Text { scene_table(lengths(script)) }

pub fn scene_table(measured: [Length]) -> Text {
  var rows: List<List<Text>> = [["Scene", "Lines", "Old", "New", "Change", "Heading"]]
  for length in measured {
    var row: List<Text> = [length.name, "{length.lines}"]
    rows.push(row + old_new_change(length.before, length.now) + [length.heading])
  }

  total: List<Text> = ["Total", "{measured.sum(each => each.lines)}"]
  rows.push(
    total + old_new_change(measured.sum(each => each.before), measured.sum(each => each.now))
  )
  lined_up(rows)
}

// `scenes` are positions in the scene table.
pub data Day { name: Text, allowance: Int, scenes: List<Int> }

// The report on the days, and the exit code.
pub fn day_report(measured: [Length], days: [Day]) -> (Text, u8) {
  var rows: List<List<Text>> = [["Day", "Allowance", "Old", "New", "Change", "Verdict", "Scenes"]]
  var over = 0, missed = 0
  for day in days {
    before = day.scenes.sum(scene => measured[scene].before)
    now = day.scenes.sum(scene => measured[scene].now)
    var verdict: Text = if before > day.allowance { "now fits" } else { "fits" }
    if now > day.allowance {
      over += 1
      if before <= day.allowance { missed += 1 }
      when = if before <= day.allowance { "NOW" } else { "STILL" }
      verdict = "{when} OVER by {in_pages(now - day.allowance)}"
    }

    numbers = day.scenes.map(scene => measured[scene].name).join(" ")
    rows.push(
      [day.name, in_pages(day.allowance)] + old_new_change(before, now) + [verdict, numbers]
    )
  }

  var text = "{lined_up(rows)}\nDays over their allowance: {over} of {days.size}."
  text.add(if over > 0 { " The old estimate missed {missed}.\n" } else { "\n" })
  var left_out = ""
  for scene, length in measured {
    if not days.any(day => day.scenes.has(scene)) { left_out.add(" {length.name}") }
  }

  if left_out != "" { text.add("Scenes not scheduled:{left_out}\n") }
  (text, if over > 0 { 1 } else { 0 })
}

// One script of a block, as it's laid out alone.
pub data Episode { number: Int, pages: List<List<Row>>, lengths: List<Length> }

pub fn block_lengths(block: [Episode]) -> List<Length> {
  block.flat_map(episode => {
    episode.lengths.map(length => Length { ..length, name: "{episode.number}:{length.name}" })
  })
}

// With no days, there's no schedule.
pub fn episode_table(block: [Episode], days: [Day]) -> Text {
  var rows: List<List<Text>> = [["Episode", "Pages", "Old", "New", "Change"]]
  if not days.is_empty() { rows[0].push("Status") }
  var first = 0
  for episode in block {
    own = episode.lengths
    var row: List<Text> = ["{episode.number}", "{episode.pages.size}"]
    row += old_new_change(own.sum(each => each.before), own.sum(each => each.now))
    var left = 0, status = ""
    for at, length in own {
      if not days.any(day => day.scenes.has(first + at)) { left += length.now }
    }

    for day in days {
      if day.scenes.any(scene => first <= scene < first + own.size) { status = "wraps {day.name}" }
    }

    if left > 0 { status = "{in_pages(left)} not scheduled" }
    if not days.is_empty() { row.push(status) }
    rows.push(row)
    first += own.size
  }

  lined_up(rows)
}

pub fn block_pages(block: [Episode]) -> Text {
  var text = ""
  for episode in block {
    for at, rows in episode.pages {
      label = " episode {episode.number}, page {at + 1} "
      text.add("\n" + ("-".repeat((60 - label.size) / 2) + label).pad_end(60, '-') + "\n")
      for row in rows { text.add("{row.text}\n") }
    }
  }

  text.trim_prefix("\n")
}
