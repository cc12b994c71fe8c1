// Measures each scene by the rows that it takes on the pages.
import ./pages { Page, Row, lines_per_page }
import ./parser { Scene }

// `eighths` is from the layout, and `estimate` is the old length in eighths, from bytes.
pub data SceneLength { number: Text, heading: Text, lines: Size, eighths: Size, estimate: Size }

pub fn measure(scenes: [Scene], laid_out: [Page]) -> List<SceneLength> {
  claim result.size == scenes.size

  // **Every scene counts as at least one eighth.**
  claim every length in result { length.eighths >= 1 }

  claim every position, length in result {
    is_length_of(length, scenes[position], position, laid_out)
  }

  counts = count_rows(laid_out, scenes.size)
  List.filled_by(scenes.size, position => {
    Scene { number, heading, estimate, .. } = scenes[position]
    lines = counts[position]
    SceneLength { number, heading, lines, eighths: to_eighths(lines), estimate }
  })
}

// A scene is as long as its own rows, on however many pages, to the nearest seven but never none.
pub spec fn is_length_of(
  length: SceneLength,
  scene: Scene,
  position: Int,
  laid_out: [Page],
) -> Bool {
  length.number == scene.number
    and length.heading == scene.heading
    and length.estimate == scene.estimate
    and length.lines == rows_in_scene(laid_out, position)
    and length.eighths == max(1, (length.lines + 3) / 7)
}

spec fn rows_in_scene(laid_out: [Page], position: Int) -> Int {
  laid_out.sum(page => page.rows.count(row => row.scene() == position))
}

fn count_rows(laid_out: [Page], scene_count: Size) -> List<Size> {
  claim result.size == scene_count
  claim every position, count in result { count == rows_in_scene(laid_out, position) }

  var counts: List<Size> = List.filled(scene_count, 0)
  for page in laid_out {
    for row in page.rows {
      if row.scene() is some(position) { counts[position] += 1 }
    }
  }

  counts
}

fn to_eighths(lines: Size) -> Size {
  // An eighth is seven lines, and a scene gets the nearest, unless that's none.
  claim if lines <= 3 { result == 1 } else { -3 <= lines - 7 * result <= 3 }

  max(1, (lines * 8 + lines_per_page / 2) / lines_per_page)
}
