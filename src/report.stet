// The tables that the command prints.
import unicode
import ./eighths
import ./parser { Scene }

pub fn scene_table(scenes: [Scene]) -> Text {
  var rows: List<List<Text>> = [["Scene", "Old", "Heading"]]
  for scene in scenes {
    rows.push([scene.number, eighths.format(scene.estimate), scene.heading])
  }

  unicode.format_table(rows, [:left, :right])
}
