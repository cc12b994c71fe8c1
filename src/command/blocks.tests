// A block of episodes, with and without a schedule.
import random
import server/scenarios { CommandResult, run_command, write_file }
import ./samples { episode, exchange, scene_report, two_acts }
import /src/drawn
import /src/main { refusal, with_tool }
import /src/model

fn write_shop(path: Str, title_page: Str) {
  write_file(path, "{title_page}\n\nINT. SHOP - DAY\n\nShe waits.\n")
}

fn episode_4() -> Text {
  "Title: Balogun Market\nEpisode: 04 - The Key\n\nINT. STALL - DAY\n\n{exchange}"
    + "EXT. ROAD - DAY #1A#\n\nRain.\n\nINT. DANFO - DAY\n\n{exchange.repeat(2)}"
}

fn episode_5() -> Text {
  "Episode: 5\n\n1. EXT. ROAD - NIGHT\n\nDust.\n\n2. INT. STALL - NIGHT\n\n{exchange.repeat(3)}"
    + "3. EXT. MARKET - DAWN\n\nShutters.\n"
}

// Returns the files that it wrote, and the model's episodes.
fn write_block(block: [drawn.Episode]) -> (List<Text>, List<model.Episode>) {
  for episode in block { write_file(episode.file, episode.text) }
  modeled = block.map(episode => model.Episode {
    number: episode.number,
    pages: model.pages(episode.script),
    lengths: model.lengths(episode.script),
  })

  (block.map(episode => episode.file), modeled)
}

fn run_shuffled(edit rng: random.Rng, take arguments: List<Text>) -> CommandResult {
  rng.shuffle(edit arguments)
  run_command(arguments.join(" "))
}

test "a block's episodes are measured apart, and shown in order of number" with scenarios {
  with_tool(() => {
    write_shop("ep10.fountain", "Episode: 10")
    write_file(
      "ep9.fountain",
      "Series: Eko\nEPISODE:9\n\nFADE IN:\n\nINT. STALL - DAY\n\n{exchange.repeat(6)}"
        + "EXT. ROAD - DAY\n\nRain.\n",
    )
    stdout = """
      Scene  Lines  Old    New  Change  Heading
      9:1       55  1/8      1    +7/8  INT. STALL - DAY
      9:2        4  1/8    1/8       0  EXT. ROAD - DAY
      10:1       3  1/8    1/8       0  INT. SHOP - DAY
      Total     62  3/8  1 2/8    +7/8

      Episode  Pages  Old    New  Change
      9            2  2/8  1 1/8    +7/8
      10           1  1/8    1/8       0

      """
    expect run_command("--block ep10.fountain ep9.fountain") == CommandResult { stdout }
  })
}

test "--pages prints each episode from its own page 1" with scenarios {
  with_tool(() => {
    write_shop("ep10.fountain", "Episode: 10")
    write_file("ep2.fountain", "Episode: 2\n\nEXT. ROAD - NIGHT\n\nShe waits.\n")
    stdout = """
      -------------------- episode 2, page 1 ---------------------
      EXT. ROAD - NIGHT

      She waits.

      -------------------- episode 10, page 1 --------------------
      INT. SHOP - DAY

      She waits.

      """
    expect run_command("--block ep10.fountain ep2.fountain --pages") == CommandResult { stdout }
  })
}

test "each drawn episode has the pages and lengths that it has alone" (seed: u64) with scenarios {
  var rng = random.new(seed)
  with_tool(() => {
    (files, block) = write_block(drawn.block(edit rng))
    stdout = "{model.scene_table(model.block_lengths(block))}\n{model.episode_table(block, [])}"
    expect run_shuffled(edit rng, files + ["--block"]) == CommandResult { stdout }
    expect run_shuffled(edit rng, files + ["--block", "--pages"])
      == CommandResult { stdout: model.block_pages(block) }
  })
}

test "two scripts with one number are refused, and both are named" with scenarios {
  with_tool(() => {
    write_shop("ep4.fountain", "Episode: 4")
    write_shop("ep4-old.fountain", "Episode: 004")
    write_shop("ep5.fountain", "Episode: 5")
    clash = "line 1: there's already an episode 4, in ep4.fountain"
    expect run_command("--block ep4.fountain ep4-old.fountain")
      == refusal("ep4-old.fountain: {clash}")
    expect run_command("--block ep4.fountain ep5.fountain ep4.fountain --pages")
      == refusal("ep4.fountain: {clash}")
  })
}

test "a block is refused by the name of the script that's at fault" with scenarios {
  with_tool(() => {
    write_shop("ep4.fountain", "Episode: 4")
    write_file("pilot.fountain", "Title: Eko\n\nINT. SHOP - DAY\n\nThe screen says:\nEpisode: 5\n")
    write_file("twice", "Episode: 5\nINT. A #1#\nINT. B #1#")
    expect run_command("--block ep4.fountain pilot.fountain")
      == refusal("pilot.fountain: in a block, the title page needs a line such as Episode: 4")
    expect run_command("--block ep4.fountain twice")
      == refusal("twice: line 3: there's already a scene 1")
    expect run_command("--block ep4.fountain missing") == refusal("missing: no such file or folder")
  })
}

test "without --block, Episode: isn't checked" with scenarios {
  with_tool(() => {
    write_file("script", "Episode: pilot\nEpisode: 4\n\n{episode()}")
    expect run_command("script") == CommandResult { stdout: scene_report }
  })
}

test "a block's days add up scenes from several episodes" with scenarios {
  with_tool(() => {
    write_file("ep4.fountain", episode_4())
    write_file("ep5.fountain", episode_5())
    write_file("days.csv", "day,allowance,scenes\nMon,4/8,4:1 5:2\nTue,5/8,04:1a 5:1 4:2\n")
    stdout = """
      Scene  Lines  Old    New  Change  Heading
      4:1       10  1/8    1/8       0  INT. STALL - DAY
      4:1A       4  1/8    1/8       0  EXT. ROAD - DAY
      4:2       20  1/8    3/8    +2/8  INT. DANFO - DAY
      5:1        3  1/8    1/8       0  EXT. ROAD - NIGHT
      5:2       29  1/8    4/8    +3/8  INT. STALL - NIGHT
      5:3        4  1/8    1/8       0  EXT. MARKET - DAWN
      Total     70  6/8  1 3/8    +5/8

      Episode  Pages  Old  New  Change  Status
      4            1  3/8  5/8    +2/8  wraps Tue
      5            1  3/8  6/8    +3/8  1/8 not scheduled

      Day  Allowance  Old  New  Change  Verdict          Scenes
      Mon        4/8  2/8  5/8    +3/8  NOW OVER by 1/8  4:1 5:2
      Tue        5/8  3/8  5/8    +2/8  fits             4:1A 5:1 4:2

      Days over their allowance: 1 of 2. The old estimate missed 1.
      Scenes not scheduled: 5:3

      """
    expect run_command("--block ep5.fountain days.csv ep4.fountain")
      == CommandResult { exit_code: 1, stdout }
  })
}

test "an episode wraps on its last day in the schedule's order" with scenarios {
  with_tool(() => {
    write_shop("a.txt", "Episode: 10")
    write_file("b.txt", episode_5())
    write_file("c.txt", episode_4())
    write_file(
      "DAYS.CSV",
      "day,allowance,scenes\nWed,1,\"10:1, 5:3\"\nMon,2/8,10:1\nTue,1,5:1\nThu,1,\n",
    )
    stdout = """
      Scene  Lines  Old    New  Change  Heading
      4:1       10  1/8    1/8       0  INT. STALL - DAY
      4:1A       4  1/8    1/8       0  EXT. ROAD - DAY
      4:2       20  1/8    3/8    +2/8  INT. DANFO - DAY
      5:1        3  1/8    1/8       0  EXT. ROAD - NIGHT
      5:2       29  1/8    4/8    +3/8  INT. STALL - NIGHT
      5:3        4  1/8    1/8       0  EXT. MARKET - DAWN
      10:1       3  1/8    1/8       0  INT. SHOP - DAY
      Total     73  7/8  1 4/8    +5/8

      Episode  Pages  Old  New  Change  Status
      4            1  3/8  5/8    +2/8  5/8 not scheduled
      5            1  3/8  6/8    +3/8  4/8 not scheduled
      10           1  1/8  1/8       0  wraps Mon

      Day  Allowance  Old  New  Change  Verdict  Scenes
      Wed          1  2/8  2/8       0  fits     10:1 5:3
      Mon        2/8  1/8  1/8       0  fits     10:1
      Tue          1  1/8  1/8       0  fits     5:1
      Thu          1    0    0       0  fits

      Days over their allowance: 0 of 4.
      Scenes not scheduled: 4:1 4:1A 4:2 5:2

      """
    expect run_command("--block DAYS.CSV a.txt b.txt c.txt") == CommandResult { stdout }
  })
}

test "a block's Pages column counts the pages that page breaks make" with scenarios {
  with_tool(() => {
    write_file("ep4.fountain", two_acts)
    write_file(
      "ep5.fountain",
      "Episode: 5\n\nINT. DANFO - DAY\n\nAdé sleeps.\n\n===\n\nEXT. ROAD - DAY\n\n"
        + "Adé wakes.\n\n===\n\nINT. BUKA - DAY\n\nAdé eats.\n\n===\n",
    )
    write_file("days.csv", "day,allowance,scenes\nMon,2/8,4:2 5:2\nTue,2/8,4:1 5:1\n")
    stdout = """
      Scene  Lines  Old  New  Change  Heading
      4:1        6  1/8  1/8       0  INT. STALL - DAY
      4:2       11  1/8  2/8    +1/8  EXT. ROAD - DAY
      5:1        3  1/8  1/8       0  INT. DANFO - DAY
      5:2        3  1/8  1/8       0  EXT. ROAD - DAY
      5:3        3  1/8  1/8       0  INT. BUKA - DAY
      Total     26  5/8  6/8    +1/8

      Episode  Pages  Old  New  Change  Status
      4            2  2/8  3/8    +1/8  wraps Tue
      5            3  3/8  3/8       0  1/8 not scheduled

      Day  Allowance  Old  New  Change  Verdict          Scenes
      Mon        2/8  2/8  3/8    +1/8  NOW OVER by 1/8  4:2 5:2
      Tue        2/8  2/8  2/8       0  fits             4:1 5:1

      Days over their allowance: 1 of 2. The old estimate missed 1.
      Scenes not scheduled: 5:3

      """
    expect run_command("--block ep5.fountain ep4.fountain days.csv")
      == CommandResult { exit_code: 1, stdout }
  })
}

test "a drawn block's days, statuses and exit code are the model's" (seed: u64) with scenarios {
  var rng = random.new(seed)
  with_tool(() => {
    (files, block) = write_block(drawn.block(edit rng))
    measured = model.block_lengths(block)
    var shoot = drawn.shoot(edit rng, measured), names = List<Text>()
    rng.shuffle(edit shoot)
    for episode in block {
      for length in episode.lengths {
        names.push("{episode.number.zero_pad(rng.between(1, 4))}:{length.name}")
      }
    }

    file = drawn.one_of(edit rng, ["days.csv", "DAYS.Csv", ".csv"])
    write_file(file, drawn.schedule(edit rng, shoot, names))
    (day_table, exit_code) = model.day_report(measured, shoot)
    stdout = "{model.scene_table(measured)}\n{model.episode_table(block, shoot)}\n{day_table}"
    expect run_shuffled(edit rng, files + ["--block", file]) == CommandResult { exit_code, stdout }
  })
}

test "a scene with no episode is refused, even in a block of one" with scenarios {
  with_tool(() => {
    write_shop("ep4.fountain", "Episode: 4")
    write_file("days.csv", "day,allowance,scenes\nMon,1,1\n")
    expect run_command("--block ep4.fountain days.csv")
      == refusal("days.csv: line 2: write scene 1 as its episode and its number, such as 4:12")
  })
}

test "a scene is never taken from another episode" with scenarios {
  with_tool(() => {
    write_file("ep4.fountain", episode_4())
    write_file("ep5.fountain", episode_5())
    write_file("days.csv", "day,allowance,scenes\nMon,1,5:3\nTue,1,4:3\n")
    expect run_command("--block ep4.fountain ep5.fountain days.csv")
      == refusal("days.csv: line 3: the script has no scene 4:3")
    expect run_command("--block ep4.fountain days.csv")
      == refusal("days.csv: line 2: scene 5:3 is in episode 5, which wasn't given")
    expect run_command("ep5.fountain days.csv")
      == refusal("days.csv: line 2: the script has no scene 5:3")
  })
}

test "a refusal names a block's scene as the report would" with scenarios {
  with_tool(() => {
    write_file("ep4.fountain", "Episode: 4\n\nINT. A\n\nRain.\n")
    write_file("days.csv", "day,allowance,scenes\nMon,1,4:1 05:1\n")
    expect run_command("--block ep4.fountain days.csv")
      == refusal("days.csv: line 2: scene 5:1 is in episode 5, which wasn't given")
  })
}
