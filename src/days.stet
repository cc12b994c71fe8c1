// Adds up each shooting day, and judges it against its allowance.
part proofs/days

import ./lengths { SceneLength }
import ./problem { Problem }
import ./schedule { Day, has_no_repeat }

// The allowance and both totals are in eighths.
pub type DayLength {
  pub readonly name: Text,
  pub readonly allowance: Size,
  pub readonly scenes: List<SceneLength>,
  pub readonly eighths: Size,
  pub readonly estimate: Size,
}
  // **A day's total is exactly the sum of its scenes,** by either measure.
  claim @eighths == @scenes.sum(scene => scene.eighths)
  claim @estimate == @scenes.sum(scene => scene.estimate)

  // No scene is counted twice.
  claim @scenes.all_distinct(scene => scene.number)

pub fn add_up(days: [Day], scenes: [SceneLength]) -> List<DayLength> {
  proved require scenes.all_distinct(scene => scene.number)
  proved require every day in days { has_no_repeat(day) }

  // It refuses a schedule only if that names a scene that the script lacks.
  claim succeeds == every day in days {
    every number in day.scene_numbers { scenes.any(scene => scene.number == number) }
  }

  // Each day is there, with its own allowance and just the scenes that the schedule gives it.
  claim if succeeds {
    result.size == days.size and every i, length in result { is_for(length, days[i], scenes) }
  }

  var by_number = Map<Text, SceneLength>()
  for scene in scenes { by_number[scene.number] = scene }
  prove every number, scene in by_number { scene.number == number and scenes.has(scene) }
  prove every scene in scenes { by_number.has(scene.number) }
  days.map(day => {
    length = add_up_day(day, by_number)
    proof adds_up(scenes, length.scenes, scene => scene.eighths)
    proof adds_up(scenes, length.scenes, scene => scene.estimate)
    length
  })
}

spec fn is_for(length: DayLength, day: Day, scenes: [SceneLength]) -> Bool {
  length.name == day.name
    and length.allowance == day.allowance
    and length.scenes.map(scene => scene.number) == day.scene_numbers
    and every scene in length.scenes { scenes.has(scene) }
    and length.eighths == total(scenes, day.scene_numbers, scene => scene.eighths)
    and length.estimate == total(scenes, day.scene_numbers, scene => scene.estimate)
}

// Goes through the script, and counts each scene once if it's named, however often that is.
spec fn total(scenes: [SceneLength], numbers: [Text], measure: fn(SceneLength) -> Int) -> Int {
  scenes.sum(scene => if numbers.has(scene.number) { measure(scene) } else { 0 })
}

fn add_up_day(day: Day, by_number: Map<Text, SceneLength>) -> DayLength {
  proved require has_no_repeat(day)
  proved require every number, scene in by_number { scene.number == number }
  claim succeeds == every number in day.scene_numbers { by_number.has(number) }
  claim if succeeds {
    result.name == day.name
      and result.allowance == day.allowance
      and result.scenes.size == day.scene_numbers.size
      and every i, scene in result.scenes { by_number.get(day.scene_numbers[i]) == scene }
  }

  var scenes = List<SceneLength>()
  for number in day.scene_numbers {
    scenes.push(
      by_number.get(number) else fail Problem.at(day.line, "the script has no scene {number}")
    )
  }

  eighths = scenes.sum(scene => scene.eighths)
  estimate = scenes.sum(scene => scene.estimate)
  DayLength { name: day.name, allowance: day.allowance, scenes, eighths, estimate }
}

// "Now" and "still" compare the layout's verdict with the old estimate's.
pub table Verdict | is_over: Bool | label: Str {
  fits            | false         | "fits"
  now_fits        | false         | "now fits"
  now_over        | true          | "NOW OVER"
  still_over      | true          | "STILL OVER"
}

pub fn DayLength.verdict(self) -> Verdict {
  // **Every day that's over its allowance is flagged, and no other.**
  claim result.is_over == (@scenes.sum(scene => scene.eighths) > @allowance)
  claim (result is :fits | :now_over) == (@scenes.sum(scene => scene.estimate) <= @allowance)

  match (@estimate > @allowance, @eighths > @allowance) {
    (false, false) => :fits
    (true, false) => :now_fits
    (false, true) => :now_over
    (true, true) => :still_over
  }
}

// The numbers of the scenes that no day shoots, in the script's order.
pub fn unscheduled(days: [DayLength], scenes: [SceneLength]) -> List<Text> {
  claim result == scenes.map(scene => scene.number).filter(number => {
    not days.any(day => day.scenes.any(scene => scene.number == number))
  })

  numbers = days.flat_map(day => day.scenes.map(scene => scene.number))
  scheduled = Set.of(numbers)
  prove every scene in scenes {
    scheduled.has(scene.number)
      == days.any(day => day.scenes.any(shot => shot.number == scene.number))
  } by {
    is_listed(days, scene.number)
  }

  scenes.map(scene => scene.number).filter(number => not scheduled.has(number))
}

// For the number of each scene that's scheduled, the position of the last day that shoots it.
pub fn last_days(days: [DayLength]) -> Map<Text, Size> {
  claim are_last_days(result, days)

  var last = Map<Text, Size>()
  for at, day in days {
    invariant are_last_days(last, days[..at])

    spec earlier = last
    for done, scene in day.scenes {
      invariant every number: Text {
        last.get(number)
          == if day.scenes[..done].any(shot => shot.number == number) {
            some(at)
          } else {
            earlier.get(number)
          }
      }

      last[scene.number] = at
    }
  }

  last
}

pub spec fn are_last_days(last: Map<Text, Size>, days: [DayLength]) -> Bool {
  (every number, at in last { at < days.size and days[at].shoots(number) })
    and every at, day in days {
      every scene in day.scenes { last.get(scene.number) is some(latest) and at <= latest }
    }
}

pub spec fn DayLength.shoots(self, number: Text) -> Bool {
  @scenes.any(scene => scene.number == number)
}
