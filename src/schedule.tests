import random
import ./drawn

test "a schedule is read as a spreadsheet saves it" {
  text = "\u{feff}Scenes,Unit, Day ,Allowance\r\n\"2, 1a 7\",A,Mon,4 2/8\r\n,,,\r\n,B,Travel,0\r\n"
  expect read_schedule(text) == [
    Day { name: "Mon", allowance: 34, scene_numbers: ["2", "1A", "7"], line: 2 },
    Day { name: "Travel", allowance: 0, scene_numbers: [], line: 4 },
  ]
}

fn complaint(text: Str) -> Text {
  _ = read_schedule(text) catch e { return e.message }
  ""
}

const header = "day,allowance,scenes\n"

expect complaint("") == "the first row has to name the columns day, allowance and scenes"
expect complaint("Mon,4,1") == complaint("")
expect complaint(header) == "there are no shooting days"
expect complaint(",,\n" + header + " \nMon,4,1") == ""
expect complaint(header + "Mon,4").starts_with("line 2: a row has a different number of cells")
expect complaint(header + ",4,1") == "line 2: the day has no name"
expect complaint(header + "Mon,4.5,1").starts_with("line 2: write the allowance in pages")
expect complaint(header + "Mon,4,1a 2 1A") == "line 2: scene 1A is listed twice"
expect complaint(header + "Mon,4,1\nMON,4,2") == "line 3: there's already a day called \"MON\""

test "scenes after an unquoted comma aren't silently dropped" {
  expect complaint(header + "Mon,4,1,2").starts_with("line 2: ")
}

test "a column can't be given twice" {
  expect complaint("day,allowance,scenes,Scenes\nMon,4,1,2").starts_with("line 1: ")
}

test "a day can't be split over two rows whose names only look the same" {
  twin = each("Day\u{a0}1", "Day 1\u{200b}", "Day  1")
  expect complaint(header + "Day 1,4,1\n{twin},4,2")
    == "line 3: there's already a day called \"Day 1\""
}

test "no invisible character lets a day be named twice" {
  (name, twin) = each(("Mon 1", "Mon 1"), ("Ọjọ\u{301} Ajé", "o\u{323}jo\u{301}\u{323} aje\u{301}"))
  for char in drawn.invisible_and_control_runs().flat_map(run => run) {
    riddled = drawn.riddled(twin, char)
    for rows in ["{name},4,1\n{riddled},4,2", "{riddled},4,1\n{name},4,2"] {
      expect complaint(header + rows).starts_with("line 3: there's already a day called")
    }
  }
}

test "cells are read as they look, whatever was pasted into them" (seed: u64) {
  var rng = random.new(seed), text = ""
  for row in [["day", "allowance", "scenes"], ["Ọjọ\u{301} 1", "4 2/8", "1 2A"]] {
    var cells = List<Text>()
    for plain in row {
      gap = [" ", "  ", "\u{a0}", "\u{202f}", "\t", "\n"][rng.below(6)]
      cells.push("\"{drawn.pasted(edit rng, " {plain} ".replace(" ", gap))}\"")
    }

    text.add(cells.join(",") + "\n")
  }

  expect read_schedule(text).map(day => Day { ..day, line: 0 })
    == [Day { name: "Ọjọ\u{301} 1", allowance: 34, scene_numbers: ["1", "2A"], line: 0 }]
}

test "other columns are ignored, even if they share a name" {
  days = read_schedule("day,Notes,allowance,scenes,Notes\nMon,rain,4,1,late")
  expect days == [Day { name: "Mon", allowance: 32, scene_numbers: ["1"], line: 2 }]
}

test "columns may come in any order, among any others" (seed: u64) {
  var rng = random.new(seed)
  var columns: List<(Text, Text)> = [("Day", "Mon"), ("Allowance", "4"), ("Scenes", "1")]
  for _ in 0..rng.below(5) {
    columns.push((["Notes", "notes", "Cast", ""][rng.below(4)], "2"))
  }

  rng.shuffle(edit columns)
  text = "{columns.map(column => column.0).join(",")}\n{columns.map(column => column.1).join(",")}"
  expect read_schedule(text) == [Day { name: "Mon", allowance: 32, scene_numbers: ["1"], line: 2 }]
}

fn block_scenes(cell: Str) -> List<Text> {
  read_schedule("{header}Mon,4,\"{cell}\"", Set.of([0, 4, 40, 9999]))[0].scene_numbers
}

expect block_scenes("4:1, 0004:12a;40:1 00:1 9999:4.1 4:01")
  == ["4:1", "4:12A", "40:1", "0:1", "9999:4.1", "4:01"]

expect block_scenes("4:2a 04:2A") fails Problem { message: "line 2: scene 4:2A is listed twice" }

expect block_scenes("4:1 07:1") fails Problem {
  message: "line 2: scene 7:1 is in episode 7, which wasn't given",
}

test "in a block, a scene needs an episode of one to four digits, and then a colon" {
  word = each("4", "12A", ":1", "4/1", "4.1", "E4:1", "+4:1", "00004:1", "10000:1")
  expect block_scenes("4:2 {word}") fails Problem {
    message: "line 2: write scene {word} as its episode and its number, such as 4:12",
  }
}
