part of days

// Adding up the chosen scenes, in any order, is the same as going through the script for them.
proof fn adds_up(scenes: [SceneLength], chosen: [SceneLength], measure: fn(SceneLength) -> Int) {
  require scenes.all_distinct(scene => scene.number), chosen.all_distinct(scene => scene.number)
  require every scene in chosen { scenes.has(scene) }
  claim chosen.sum(measure) == total(scenes, chosen.map(scene => scene.number), measure)

  if chosen.last() is some(last) {
    rest = chosen[..chosen.size - 1]
    adds_up(scenes, rest, measure)
  }
}

proof fn is_listed(days: [DayLength], number: Text) {
  claim days.flat_map(day => day.scenes.map(scene => scene.number)).has(number)
    == days.any(day => day.scenes.any(scene => scene.number == number))

  if not days.is_empty() { is_listed(days[..days.size - 1], number) }
}
