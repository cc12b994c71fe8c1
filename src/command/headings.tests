// Which lines are headings, and how scenes are numbered.
import random
import server/scenarios { CommandResult, run_command, write_file }
import /src/drawn
import /src/main { expect_pages_and_report_of, refusal, with_tool }

test "EXT/INT and a number in front each start a scene" with scenarios {
  with_tool(() => {
    write_file(
      "script",
      "INT. SHOP - DAY\n\nShe waits.\n\nEXT/INT. CAR - DAY\n\nRain.\n\n"
        + "3. INT. CAR - NIGHT\n\nADÉ\nWhere?\n\nBỌ́LÁ\nYaba.\n\nADÉ\nNo.\n\n"
        + "12A EXT. ROAD - NIGHT\n\n2 ext. cords lie there.\n\n"
        + "13 I/E DANFO - DAY #13#\n\nIt leaves.\n",
    )
    write_file("days", "day,allowance,scenes\nMon,2/8,2 3\nTue,3/8,1 12A 13\n")
    stdout = """
      Scene  Lines  Old  New  Change  Heading
      1          3  1/8  1/8       0  INT. SHOP - DAY
      2          4  1/8  1/8       0  EXT/INT. CAR - DAY
      3         11  1/8  2/8    +1/8  INT. CAR - NIGHT
      12A        4  1/8  1/8       0  EXT. ROAD - NIGHT
      13         4  1/8  1/8       0  I/E DANFO - DAY
      Total     26  5/8  6/8    +1/8

      Day  Allowance  Old  New  Change  Verdict          Scenes
      Mon        2/8  2/8  3/8    +1/8  NOW OVER by 1/8  2 3
      Tue        3/8  3/8  3/8       0  fits             1 12A 13

      Days over their allowance: 1 of 2. The old estimate missed 1.

      """
    expect run_command("script days") == CommandResult { exit_code: 1, stdout }
  })
}

test "a heading may have a no-break space after INT, EXT or I/E" with scenarios {
  with_tool(() => {
    write_file(
      "ep.fountain",
      "INT. A\n\nRain.\n\nINT\u{a0}B\n"
        + "\nWind.\n".repeat(5)
        + "\n7 EXT\u{a0}C\n\nSun.\n\ni/e\u{202f}car\n\nDust.\n",
    )
    write_file("days.csv", "day,allowance,scenes\nMon,1/8,2\nTue,2/8,7 8\n")
    stdout = """
      Scene  Lines  Old  New  Change  Heading
      1          3  1/8  1/8       0  INT. A
      2         12  1/8  2/8    +1/8  INT\u{a0}B
      7          4  1/8  1/8       0  EXT\u{a0}C
      8          4  1/8  1/8       0  i/e\u{202f}car
      Total     23  4/8  5/8    +1/8

      Day  Allowance  Old  New  Change  Verdict          Scenes
      Mon        1/8  1/8  2/8    +1/8  NOW OVER by 1/8  2
      Tue        2/8  2/8  2/8       0  fits             7 8

      Days over their allowance: 1 of 2. The old estimate missed 1.
      Scenes not scheduled: 1

      """
    expect run_command("ep.fountain days.csv") == CommandResult { exit_code: 1, stdout }
  })
}

test "the same scenes are found with no blank lines around headings" (seed: u64) with scenarios {
  var rng = random.new(seed)
  script = drawn.script(edit rng)
  var text = ""
  for at, element in script.elements {
    // Right under a heading, doubtful action needs no ! either.
    lines = element.fountain()
    text.add(if script.needs_blank_above(at) { "\n{lines}" } else { lines.trim_prefix("!") })
  }

  with_tool(() => expect_pages_and_report_of(script, text))
}

test "a heading whose two numbers differ is refused" with scenarios {
  with_tool(() => {
    write_file("script", "INT. SHOP - DAY\n\nShe waits.\n\n2. INT. CAR - DAY #3#\n\nRain.\n")
    expect run_command("script")
      == refusal("script: line 5: this heading is numbered 2 in front, but 3 at its end")
  })
}

test "an inserted scene doesn't use up a number" with scenarios {
  with_tool(() => {
    write_file(
      "script",
      "INT. A - DAY\n\nOne.\n\nINT. B - DAY #1A#\n\nTwo.\n\nINT. C - DAY\n\nThree.\n\n"
        + "INT. D - DAY #20#\n\nFour.\n\nINT. E - DAY #20A#\n\nFive.\n\nINT. F - DAY\n\nSix.\n",
    )
    write_file("days", "day,allowance,scenes\nMon,4/8,1 1A 2 21\n")
    stdout = """
      Scene  Lines  Old  New  Change  Heading
      1          3  1/8  1/8       0  INT. A - DAY
      1A         4  1/8  1/8       0  INT. B - DAY
      2          4  1/8  1/8       0  INT. C - DAY
      20         4  1/8  1/8       0  INT. D - DAY
      20A        4  1/8  1/8       0  INT. E - DAY
      21         4  1/8  1/8       0  INT. F - DAY
      Total     23  6/8  6/8       0

      Day  Allowance  Old  New  Change  Verdict  Scenes
      Mon        4/8  4/8  4/8       0  fits     1 1A 2 21

      Days over their allowance: 0 of 1.
      Scenes not scheduled: 20 20A

      """
    expect run_command("script days") == CommandResult { stdout }
  })
}

test "a number that a scene above was given can't be written on another" with scenarios {
  with_tool(() => {
    write_file(
      "script",
      "INT. A - DAY #5#\n\nOne.\n\nINT. B - DAY\n\nTwo.\n\nINT. C - DAY #6#\n\nThree.\n",
    )
    expect run_command("script") == refusal("script: line 9: there's already a scene 6")
  })
}

fn doubt_on(line: Int) -> CommandResult {
  refusal(
    "script: line {line}: this could be action or a heading: "
      + "! at its start makes it action, and a number at its end, such as #12#, makes it a heading"
  )
}

test "a line that could be action or a heading is refused" with scenarios {
  with_tool(() => {
    write_file(
      "script",
      "INT. SHOP - DAY\n\nEst. 1962, says the sign.\n\nEXT. ROAD - DAY\n\nRain.\n",
    )
    expect run_command("script") == doubt_on(3)
    write_file("script", "INT. SHOP - DAY\n\nShe waits.\n\n.45 on the table.\n")
    expect run_command("script") == doubt_on(5)
  })
}

test "numbers go on from doubtful headings that are settled by theirs" with scenarios {
  with_tool(() => {
    write_file(
      "script",
      "INT. SHOP - DAY\nEST. 1962, says the sign.\n\n!.45 on the table.\n\n"
        + "The other sign:\nEST. 1970\n\nEST. 14 MARINA - DAY #7#\n\nRain.\n\n"
        + ".12 BROAD STREET #8#\n\nSun.\n\nEST. LAGOS - NIGHT\n\nLights.\n",
    )
    stdout = """
      Scene  Lines  Old  New  Change  Heading
      1          8  1/8  1/8       0  INT. SHOP - DAY
      7          4  1/8  1/8       0  EST. 14 MARINA - DAY
      8          4  1/8  1/8       0  12 BROAD STREET
      9          4  1/8  1/8       0  EST. LAGOS - NIGHT
      Total     20  4/8  4/8       0

      """
    expect run_command("script") == CommandResult { stdout }
  })
}

test "a doubtful line is refused wherever it could start a scene" (seed: u64) with scenarios {
  var rng = random.new(seed)
  elements = drawn.script(edit rng).elements.map(element => element.fountain() + "\n")
  at = rng.below(elements.size + 1)
  above = elements[..at].join("") + drawn.one_of(edit rng, ["", "# Act two\n", "[[check]]\n"])
  line = drawn.doubtful_start(edit rng) + drawn.one_of(edit rng, ["", " #1", " #1# MARINA", "62."])
  with_tool(() => {
    write_file("script", "{above}{line}\n{elements[at..].join("")}")
    expect run_command("script") == doubt_on(above.count("\n") + 1)
  })
}
