// Reads a shooting schedule, which is CSV with a row for each day.
import csv
import unicode
import ./eighths
import ./episodes { EpisodeNumber, scene_name }
import ./problem { Problem }
import ./visible { as_seen, without_invisibles }

// `allowance` is in eighths, and `line` is where the day is in the schedule's file.
pub data Day { name: Text, allowance: Size, scene_numbers: List<Text>, line: Size }

// Whether the day lists each of its scenes only once.
pub spec fn has_no_repeat(day: Day) -> Bool { day.scene_numbers.all_distinct(number => number) }

const number_separators = ascii_set(" ,;")

// For a block's schedule, `block` has the episodes that were given.
pub fn read_schedule(text: Str, block: Set<EpisodeNumber>? = none) -> List<Day> {
  claim if succeeds {
    every day in result { has_no_repeat(day) }
  }

  read_days(text, block) catch csv.ParseError(e) { fail Problem.at(e.line, "{e.kind.message()}") }
}

fn read_days(text: Str, block: Set<EpisodeNumber>?) -> List<Day> {
  claim if succeeds {
    every day in result { has_no_repeat(day) }
  }

  var reader = csv.reader(text, ',')
  header = next_row(edit reader) else []
  columns = find_columns(header, reader.line)
  var days = List<Day>(), names = Set<Text>()
  while next_row(edit reader) is some(cells) {
    // An unquoted comma in a list of scenes would otherwise drop those after it.
    if cells.size != header.size {
      fail Problem.at(reader.line, "a row has a different number of cells than the header")
    }

    day = read_day(cells, columns, reader.line, block)

    // A day that's spread over two rows could be over its allowance with neither flagged.
    if not names.add(unicode.name_key(without_invisibles(day.name))) {
      fail Problem.at(day.line, "there's already a day called \"{day.name}\"")
    }

    days.push(day)
  }

  if days.is_empty() { fail Problem { message: "there are no shooting days" } }
  days
}

// Skips empty rows, which a spreadsheet saves as their commas.
fn next_row(edit reader: csv.Reader) -> List<Text>? {
  while reader.next() {
    // Each cell becomes its words, with one plain space between them.
    cells = reader.row.map(cell => unicode.words(as_seen(cell)).join(" "))
    if cells.any(cell => not cell.is_empty()) { return cells }
  }

  none
}

// Where each of these is in a row.
data Columns { day: Size, allowance: Size, scenes: Size }

fn find_columns(header: [Text], line: Size) -> Columns {
  names = header.map(name => name.lower_ascii())
  Columns {
    day: find_column(names, "day", line),
    allowance: find_column(names, "allowance", line),
    scenes: find_column(names, "scenes", line),
  }
}

fn find_column(names: [Text], wanted: Str, line: Size) -> Size {
  if names.count(name => name == wanted) > 1 {
    fail Problem.at(line, "two columns are called {wanted}")
  }

  names.find_where(name => name == wanted)
    else fail Problem { message: "the first row has to name the columns day, allowance and scenes" }
}

fn read_day(cells: [Text], columns: Columns, line: Size, block: Set<EpisodeNumber>?) -> Day {
  claim if succeeds { has_no_repeat(result) }

  name = cells[columns.day]
  if name.is_empty() { fail Problem.at(line, "the day has no name") }
  allowance = eighths.parse(cells[columns.allowance])
    else fail Problem.at(line, "write the allowance in pages and eighths, such as 5 or 4 2/8")

  var numbers = Set<Text>()
  for word in cells[columns.scenes].upper_ascii().split_in(number_separators) {
    if word.is_empty() { continue }
    number: Text = if block is some(given) { read_block_scene(word, given, line) } else { word }
    if not numbers.add(number) { fail Problem.at(line, "scene {number} is listed twice") }
  }

  Day { name, allowance, scene_numbers: numbers.keys(), line }
}

// Returns the scene's name as the report spells it, so that 04:2 is the same scene as 4:2.
fn read_block_scene(word: Str, given: Set<EpisodeNumber>, line: Size) -> Text {
  (digits, rest) = word.cut(':')
  (some(episode), some(number)) = (episodes.parse_number(digits), rest)
    else fail Problem.at(line, "write scene {word} as its episode and its number, such as 4:12")
  name = scene_name(episode, number)
  if not given.has(episode) {
    fail Problem.at(line, "scene {name} is in episode {episode}, which wasn't given")
  }

  name
}
