// The tables and pages that the command prints.
import unicode
import ./eighths
import ./galley { Style }
import ./lengths { SceneLength }
import ./pages { Page }

pub fn scene_table(scenes: [SceneLength]) -> Text {
  var rows: List<List<Text>> = [["Scene", "Lines", "Old", "New", "Change", "Heading"]]
  for scene in scenes {
    rows.push(
      [scene.number, "{scene.lines}"] + comparison(scene.estimate, scene.eighths) + [scene.heading]
    )
  }

  total = comparison(scenes.sum(scene => scene.estimate), scenes.sum(scene => scene.eighths))
  rows.push(["Total", "{scenes.sum(scene => scene.lines)}"] + total)
  unicode.format_table(rows, [:left, :right, :right, :right, :right])
}

// The cells under Old, New and Change.
fn comparison(estimate: Size, measured: Size) -> List<Text> {
  sign = if measured > estimate { "+" } else if measured < estimate { "-" } else { "" }
  change = sign + eighths.format((measured - estimate).abs())
  [eighths.format(estimate), eighths.format(measured), change]
}

pub fn printed_pages(laid_out: [Page]) -> Text {
  var text = ""
  for index, page in laid_out {
    if index > 0 { text.add("\n") }
    text.add(unicode.center(" page {index + 1} ", Style.action.width, '-') + "\n")
    for row in page.rows {
      if row is :written(line) | :added(line) { text.add(line.indented()) }
      text.add("\n")
    }
  }

  text
}
