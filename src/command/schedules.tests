// How one script's days are added up and judged.
import random
import server/scenarios { CommandResult, run_command, write_file }
import ./samples { long_wait, scene_report }
import /src/drawn
import /src/main { refusal, with_tool }
import /src/model

const day_report = """
  Day  Allowance  Old    New  Change  Verdict            Scenes
  Mon        4/8  1/8      1    +7/8  NOW OVER by 4/8    1
  Tue        4/8  6/8    1/8    -5/8  now fits           2
  Wed        6/8  7/8  1 1/8    +2/8  STILL OVER by 3/8  2 1
  Thu          1  1/8      1    +7/8  fits               1

  Days over their allowance: 2 of 4. The old estimate missed 1.
  Scenes not scheduled: 3

  """

test "days that are over are flagged, and the exit code is 1" with scenarios {
  with_tool(() => {
    write_file("days", "day,allowance,scenes\nMon,4/8,1\nTue,4/8,2\nWed,6/8,2 1\nThu,1,1\n")
    expect run_command("episode days")
      == CommandResult { exit_code: 1, stdout: "{scene_report}\n{day_report}" }
  })
}

test "a schedule that fits exits with 0" with scenarios {
  with_tool(() => {
    write_file("days", "day,allowance,scenes\nMon,1 2/8,1 2 3\n")
    outcome = run_command("episode days")
    expect outcome.exit_code == 0 and outcome.stdout.ends_with("over their allowance: 0 of 1.\n")
  })
}

test "a spreadsheet's schedule is judged, with its shared scenes and its empty day" with scenarios {
  with_tool(() => {
    write_file(
      "ep.fountain",
      "{long_wait()}\nEXT. Ọ̀YỌ́ ROAD - NIGHT #1A#\n\n{"Ọ̀ṣọ́ ".repeat(45)}\n\nINT. CAR - NIGHT\n",
    )
    write_file(
      "days.csv",
      "\u{feff}Scenes,Notes, Day ,ALLOWANCE\r\n\"1, 1a\",rain,Mon,1\r\n,,,\r\n"
        + "1A;2,,Tue,2/8\r\n,,Travel,0\r\n1,,Wed,9/8\r\n",
    )
    stdout = """
      Scene  Lines    Old    New  Change  Heading
      1         61    6/8  1 1/8    +3/8  INT. BANK - DAY
      1A         6    4/8    1/8    -3/8  EXT. Ọ̀YỌ́ ROAD - NIGHT
      2          2    1/8    1/8       0  INT. CAR - NIGHT
      Total     69  1 3/8  1 3/8       0

      Day     Allowance    Old    New  Change  Verdict            Scenes
      Mon             1  1 2/8  1 2/8       0  STILL OVER by 2/8  1 1A
      Tue           2/8    5/8    2/8    -3/8  now fits           1A 2
      Travel          0      0      0       0  fits
      Wed         1 1/8    6/8  1 1/8    +3/8  fits               1

      Days over their allowance: 1 of 4. The old estimate missed 0.

      """
    expect run_command("ep.fountain days.csv") == CommandResult { exit_code: 1, stdout }
  })
}

test "a drawn shoot's totals, verdicts and exit code are the model's" (seed: u64) with scenarios {
  var rng = random.new(seed)
  script = drawn.script(edit rng)
  shoot = drawn.shoot(edit rng, model.lengths(script))
  csv = drawn.schedule(edit rng, shoot, script.numbers)
  scene_table = model.scene_report(script)
  (day_table, exit_code) = model.day_report(model.lengths(script), shoot)
  with_tool(() => {
    write_file("drawn", script.fountain())
    write_file("days", csv)
    expect run_command("drawn") == CommandResult { stdout: scene_table }
    expect run_command("drawn days")
      == CommandResult { exit_code, stdout: "{scene_table}\n{day_table}" }
  })
}

test "a wrong schedule is refused before anything is printed" with scenarios {
  with_tool(() => {
    write_file("days", "day,allowance,scenes\nMon,4,1\nTue,4,9\n")
    expect run_command("episode days") == refusal("days: line 3: the script has no scene 9")
    outcome = run_command("episode days --pages")
    expect outcome.exit_code == 2 and outcome.stderr.contains("--pages doesn't take a schedule")
  })
}

test "a day can't list a scene twice, even in another case" with scenarios {
  with_tool(() => {
    write_file("ep.fountain", "INT. A #1A#\n\nRain.\n")
    write_file("days.csv", "day,allowance,scenes\nMon,1,1a 1A\n")
    expect run_command("ep.fountain days.csv")
      == refusal("days.csv: line 2: scene 1A is listed twice")
  })
}
