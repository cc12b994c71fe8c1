// The tables and pages that the command prints.
import unicode
import ./days { DayLength }
import ./eighths
import ./galley { Style }
import ./lengths { SceneLength }
import ./pages { Page }

pub fn scene_table(scenes: [SceneLength]) -> Text {
  var rows: List<List<Text>> = [["Scene", "Lines", "Old", "New", "Change", "Heading"]]
  for scene in scenes {
    rows.push(
      [scene.number, "{scene.lines}"] + comparison(scene.estimate, scene.eighths) + [scene.heading]
    )
  }

  total = comparison(scenes.sum(scene => scene.estimate), scenes.sum(scene => scene.eighths))
  rows.push(["Total", "{scenes.sum(scene => scene.lines)}"] + total)
  unicode.format_table(rows, [:left, :right, :right, :right, :right])
}

pub fn day_table(shoot: [DayLength], scenes: [SceneLength]) -> Text {
  var rows: List<List<Text>> = [["Day", "Allowance", "Old", "New", "Change", "Verdict", "Scenes"]]
  for day in shoot {
    var row: List<Text> = [day.name, eighths.format(day.allowance)]
    row.append(comparison(day.estimate, day.eighths))
    row.push(verdict_cell(day))
    row.push(day.scenes.map(scene => scene.number).join(" "))
    rows.push(row)
  }

  var text = unicode.format_table(rows, [:left, :right, :right, :right, :right])
  over = shoot.count(day => day.verdict().is_over)
  surprises = shoot.count(day => day.verdict() is :now_over)
  text.add("\nDays over their allowance: {over} of {shoot.size}.")
  if over > 0 { text.add(" The old estimate missed {surprises}.") }
  text.add("\n")

  left_out = days.unscheduled(shoot, scenes)
  if not left_out.is_empty() { text.add("Scenes not scheduled: {left_out.join(" ")}\n") }
  text
}

fn verdict_cell(day: DayLength) -> Text {
  verdict = day.verdict()
  if not verdict.is_over { return verdict.label }
  "{verdict.label} by {eighths.format(day.eighths - day.allowance)}"
}

// The cells under Old, New and Change.
fn comparison(estimate: Size, measured: Size) -> List<Text> {
  sign = if measured > estimate { "+" } else if measured < estimate { "-" } else { "" }
  change = sign + eighths.format((measured - estimate).abs())
  [eighths.format(estimate), eighths.format(measured), change]
}

pub fn printed_pages(laid_out: [Page]) -> Text {
  var text = ""
  for index, page in laid_out {
    if index > 0 { text.add("\n") }
    text.add(unicode.center(" page {index + 1} ", Style.action.width, '-') + "\n")
    for row in page.rows {
      if row is :written(line) | :added(line) { text.add(line.indented()) }
      text.add("\n")
    }
  }

  text
}
