// What the report's claims say that each cell should show.
part of report

spec fn shows_scene(row: [Text], scene: SceneLength) -> Bool {
  row.size == 6
    and row[0] == scene.number
    and row[1] == signed_decimal(scene.lines)
    and compares(row[2..5], scene.estimate, scene.eighths)
    and row[5] == scene.heading
}

spec fn shows_total(row: [Text], scenes: [SceneLength]) -> Bool {
  row.size == 5
    and row[0] == "Total"
    and row[1] == signed_decimal(scenes.sum(scene => scene.lines))
    and compares(row[2..5], scenes.sum(scene => scene.estimate), scenes.sum(scene => scene.eighths))
}

spec fn shows_episode(row: [Text], episode: Episode) -> Bool {
  estimate = episode.scenes.sum(scene => scene.estimate)
  measured = episode.scenes.sum(scene => scene.eighths)
  row.size == 5
    and row[0] == signed_decimal(episode.number)
    and row[1] == signed_decimal(episode.pages.size)
    and compares(row[2..5], estimate, measured)
}

spec fn shows_status(cell: Text, scenes: [SceneLength], shoot: [DayLength]) -> Bool {
  left_out = scenes.filter(scene => not shoot.any(day => day.shoots(scene.number)))
  if not left_out.is_empty() {
    return cell == written(left_out.sum(scene => scene.eighths)) + " not scheduled"
  }

  any at, day in shoot {
    cell == "wraps {day.name}"
      and scenes.any(scene => day.shoots(scene.number))
      and every later in at + 1..shoot.size {
        not scenes.any(scene => shoot[later].shoots(scene.number))
      }
  }
}

spec fn shows_day(row: [Text], day: DayLength) -> Bool {
  estimate = day.scenes.sum(scene => scene.estimate)
  measured = day.scenes.sum(scene => scene.eighths)
  row.size == 7
    and row[0] == day.name
    and row[1] == written(day.allowance)
    and compares(row[2..5], estimate, measured)
    and row[5] == verdict_for(day.allowance, estimate, measured)
    and row[6] == day.scenes.map(scene => scene.number).join(" ")
}

spec fn compares(cells: [Text], estimate: Int, measured: Int) -> Bool {
  cells.size == 3
    and cells[0] == written(estimate)
    and cells[1] == written(measured)
    and cells[2] == with_sign(measured - estimate)
}

spec fn with_sign(change: Int) -> [u8] {
  if change == 0 { return "0" }
  if change > 0 { ['+'] + written(change) } else { ['-'] + written(-change) }
}

spec fn verdict_for(allowance: Int, estimate: Int, measured: Int) -> [u8] {
  if measured <= allowance {
    return if estimate <= allowance { "fits" } else { "now fits" }
  }

  flag: [u8] = if estimate <= allowance { "NOW OVER by " } else { "STILL OVER by " }
  flag + written(measured - allowance)
}
