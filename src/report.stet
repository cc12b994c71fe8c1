// The tables and pages that the command prints.
part cells

import unicode
import ./days { DayLength }
import ./eighths { written }
import ./episodes { Episode }
import ./galley { Style }
import ./lengths { SceneLength }
import ./measured { Measured }
import ./pages { Page, Row }

// The whole report. `schedule` has the days, if any were given.
pub fn tables(measured: Measured, schedule: [DayLength]?) -> Text {
  // Each table is there just when it's due, and they're all about the same scenes.
  spec scenes = measured.scenes
  claim match (measured.source, schedule) {
    (:script(_), none) => result == scene_table(scenes)
    (:script(_), some(shoot)) => result == "{scene_table(scenes)}\n{day_table(shoot, scenes)}"
    (:block(block), none) => result == "{scene_table(scenes)}\n{episode_table(block, none)}"
    (:block(block), some(shoot)) =>
      result == "{scene_table(scenes)}\n{episode_table(block, shoot)}\n{day_table(shoot, scenes)}"
  }

  var text = scene_table(measured.scenes)
  if measured.source is :block(block) { text.add("\n{episode_table(block, schedule)}") }
  if schedule is some(shoot) { text.add("\n{day_table(shoot, measured.scenes)}") }
  text
}

fn scene_table(scenes: [SceneLength]) -> Text { lined_up(scene_rows(scenes)) }

fn scene_rows(scenes: [SceneLength]) -> List<List<Text>> {
  claim result.size == scenes.size + 2
    and every at, scene in scenes { shows_scene(result[at + 1], scene) }

  // **The last row is exactly the sum of the scenes.**
  claim shows_total(result[scenes.size + 1], scenes)

  var rows: List<List<Text>> = [["Scene", "Lines", "Old", "New", "Change", "Heading"]]
  for scene in scenes {
    rows.push(
      [scene.number, "{scene.lines}"] + comparison(scene.estimate, scene.eighths) + [scene.heading]
    )
  }

  total = comparison(scenes.sum(scene => scene.estimate), scenes.sum(scene => scene.eighths))
  rows.push(["Total", "{scenes.sum(scene => scene.lines)}"] + total)
  rows
}

fn episode_table(block: [Episode], schedule: [DayLength]?) -> Text {
  lined_up(if schedule is some(shoot) { status_rows(block, shoot) } else { episode_rows(block) })
}

fn episode_rows(block: [Episode]) -> List<List<Text>> {
  claim result.size == block.size + 1
    and every at, episode in block { shows_episode(result[at + 1], episode) }

  var rows: List<List<Text>> = [["Episode", "Pages", "Old", "New", "Change"]]
  for episode in block {
    estimate = episode.scenes.sum(scene => scene.estimate)
    measured = episode.scenes.sum(scene => scene.eighths)
    rows.push(["{episode.number}", "{episode.pages.size}"] + comparison(estimate, measured))
  }

  rows
}

// The episodes' rows, with the column that a schedule adds.
fn status_rows(block: [Episode], shoot: [DayLength]) -> List<List<Text>> {
  claim result.size == block.size + 1 and every at, episode in block {
    row = result[at + 1]
    row.size == 6
      and shows_episode(row[..5], episode)
      and shows_status(row[5], episode.scenes, shoot)
  }

  last_days = days.last_days(shoot)
  var rows = episode_rows(block)
  rows[0].push("Status")
  for at, episode in block {
    rows[at + 1].push(status_cell(episode.scenes, shoot, last_days))
  }

  rows
}

fn status_cell(scenes: [SceneLength], shoot: [DayLength], last_days: Map<Text, Size>) -> Text {
  proved require days.are_last_days(last_days, shoot)

  // **An episode is never said to wrap while it has a scene on a later day, or on none.**
  claim shows_status(result, scenes, shoot)

  left_out = scenes.filter(scene => not last_days.has(scene.number))
  if not left_out.is_empty() {
    return "{eighths.format(left_out.sum(scene => scene.eighths))} not scheduled"
  }

  last = scenes.filter_map(scene => last_days.get(scene.number)).max()
    else panic("a script with no scenes is refused")
  "wraps {shoot[last].name}"
}

fn day_table(shoot: [DayLength], scenes: [SceneLength]) -> Text {
  var text = "{lined_up(day_rows(shoot))}\n{summary(shoot)}\n"
  left_out = days.unscheduled(shoot, scenes)
  if not left_out.is_empty() { text.add("Scenes not scheduled: {left_out.join(" ")}\n") }
  text
}

fn day_rows(shoot: [DayLength]) -> List<List<Text>> {
  // **A day's row shows the sum of the scenes that it lists, and is flagged just if that's over.**
  claim result.size == shoot.size + 1 and every at, day in shoot { shows_day(result[at + 1], day) }

  var rows: List<List<Text>> = [["Day", "Allowance", "Old", "New", "Change", "Verdict", "Scenes"]]
  for day in shoot {
    var row: List<Text> = [day.name, eighths.format(day.allowance)]
    row.append(comparison(day.estimate, day.eighths))
    row.push(verdict_cell(day))
    row.push(day.scenes.map(scene => scene.number).join(" "))
    rows.push(row)
  }

  rows
}

fn lined_up(rows: [List<Text>]) -> Text {
  unicode.format_table(rows, [:left, :right, :right, :right, :right])
}

fn summary(shoot: [DayLength]) -> Text {
  spec over_count = shoot.count(day => day.eighths > day.allowance)
  spec missed_count = shoot.count(day => day.estimate <= day.allowance < day.eighths)
  claim result
    == "Days over their allowance: {over_count} of {shoot.size}."
      + if over_count == 0 { "" } else { " The old estimate missed {missed_count}." }

  over = shoot.count(day => day.verdict().is_over)
  surprises = shoot.count(day => day.verdict() is :now_over)
  var text = "Days over their allowance: {over} of {shoot.size}."
  if over > 0 { text.add(" The old estimate missed {surprises}.") }
  text
}

fn verdict_cell(day: DayLength) -> Text {
  claim result == verdict_for(day.allowance, day.estimate, day.eighths)

  verdict = day.verdict()
  if not verdict.is_over { return verdict.label }
  "{verdict.label} by {eighths.format(day.eighths - day.allowance)}"
}

// The cells under Old, New and Change.
fn comparison(estimate: Size, measured: Size) -> List<Text> {
  claim compares(result, estimate, measured)

  sign = if measured > estimate { "+" } else if measured < estimate { "-" } else { "" }
  change = sign + eighths.format((measured - estimate).abs())
  [eighths.format(estimate), eighths.format(measured), change]
}

pub fn printed_pages(measured: Measured) -> Text {
  match measured.source {
    :script(laid_out) => under_rules(laid_out, "page")
    :block(block) =>
      block.map(episode => under_rules(episode.pages, "episode {episode.number}, page")).join("\n")
  }
}

// The rule above each page has the label, and then the page's number.
fn under_rules(laid_out: [Page], label: Str) -> Text {
  var text = ""
  for index, page in laid_out {
    if index > 0 { text.add("\n") }
    text.add(unicode.center(" {label} {index + 1} ", Style.action.width, '-') + "\n")
    text.add(printed_rows(page.rows))
  }

  text
}

spec fn as_printed(row: Row) -> [u8] {
  match row {
    :written(line) | :added(line) => line.as_printed() + "\n"
    :blank(_) => "\n"
  }
}

fn printed_rows(rows: [Row]) -> Text {
  // Each row that's counted is printed, on a line of its own.
  claim result == rows.flat_map(row => as_printed(row))

  var text = ""
  for row in rows {
    if row is :written(line) | :added(line) { text.add(line.indented()) }
    text.add("\n")
  }

  text
}
