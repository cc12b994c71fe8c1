// Reads a shooting schedule, which is CSV with a row for each day.
import csv
import unicode
import ./eighths
import ./problem { Problem }
import ./visible { as_seen }

// `allowance` is in eighths, and `line` is where the day is in the schedule's file.
pub data Day { name: Text, allowance: Size, scene_numbers: List<Text>, line: Size }

// Whether the day lists each of its scenes only once.
pub spec fn has_no_repeat(day: Day) -> Bool { day.scene_numbers.all_distinct(number => number) }

const number_separators = ascii_set(" ,;")

pub fn read_schedule(text: Str) -> List<Day> {
  claim if succeeds {
    every day in result { has_no_repeat(day) }
  }

  read_days(text) catch csv.ParseError(e) { fail Problem.at(e.line, "{e.kind.message()}") }
}

fn read_days(text: Str) -> List<Day> {
  claim if succeeds {
    every day in result { has_no_repeat(day) }
  }

  var reader = csv.named_reader(text, ',')
  reader.rename_columns(name => tidied(name).lower_ascii())
  if not ["day", "allowance", "scenes"].all(column => reader.names.has(column)) {
    fail Problem { message: "the first row has to name the columns day, allowance and scenes" }
  }

  var days = List<Day>(), names = Set<Text>()
  while reader.next() {
    // A spreadsheet saves an empty row as its commas.
    if reader.row.all(text_in_cell => tidied(text_in_cell).is_empty()) { continue }
    day = read_day(reader)

    // A day that's spread over two rows could be over its allowance with neither flagged.
    if not names.add(unicode.name_key(day.name)) {
      fail Problem.at(day.line, "there's already a day called \"{day.name}\"")
    }

    days.push(day)
  }

  if days.is_empty() { fail Problem { message: "there are no shooting days" } }
  days
}

fn read_day(reader: csv.Reader) -> Day {
  claim if succeeds { has_no_repeat(result) }

  line = reader.line
  name = cell(reader, "day")
  if name.is_empty() { fail Problem.at(line, "the day has no name") }
  allowance = eighths.parse(cell(reader, "allowance"))
    else fail Problem.at(line, "write the allowance in pages and eighths, such as 5 or 4 2/8")

  var numbers = Set<Text>()
  for number in cell(reader, "scenes").upper_ascii().split_in(number_separators) {
    if not number.is_empty() and not numbers.add(number) {
      fail Problem.at(line, "scene {number} is listed twice")
    }
  }

  Day { name, allowance, scene_numbers: numbers.keys(), line }
}

fn cell(reader: csv.Reader, column: Str) -> Text {
  tidied(reader.get(column) else panic("the header has this column"))
}

// A cell's words, with one plain space between them.
fn tidied(text: Str) -> Text { unicode.words(as_seen(text)).join(" ") }
