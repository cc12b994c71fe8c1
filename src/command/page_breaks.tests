// The writer's page breaks, which are typed as ===.
import random
import server/scenarios { CommandResult, run_command, write_file }
import ./samples { bank_queue, two_acts }
import /src/drawn
import /src/main { expect_pages_and_report_of, with_tool }

test "an act starts on a fresh page" with scenarios {
  with_tool(() => {
    write_file("ep.fountain", two_acts)
    stdout = """
      -------------------------- page 1 --------------------------
      INT. STALL - DAY

      The cash box is empty.

                            ỌLÁDÚNNÍ
                Who locked up?

      -------------------------- page 2 --------------------------
      EXT. ROAD - DAY

      Rain.

                            ADÉ
                Me, Ma.

                            ỌLÁDÚNNÍ
                When?

      She waits.

      """
    expect run_command("ep.fountain --pages") == CommandResult { stdout }
  })
}

test "whatever is printed after a page break starts the next page" with scenarios {
  with_tool(() => {
    write_file(
      "ep.fountain",
      "ACT ONE\n\n===\n\nINT. BUKA - NIGHT\n\nThe lights go.\n\n  =====  [[ad break]]\n\n"
        + "SMASH CUT TO:\n\nA match flares.\n\n===\nADÉ\nWho's there?\n",
    )
    stdout = """
      -------------------------- page 1 --------------------------
      ACT ONE

      -------------------------- page 2 --------------------------
      INT. BUKA - NIGHT

      The lights go.

      -------------------------- page 3 --------------------------
                                                     SMASH CUT TO:

      A match flares.

      -------------------------- page 4 --------------------------
                            ADÉ
                Who's there?

      """
    expect run_command("ep.fountain --pages") == CommandResult { stdout }
  })
}

test "page breaks at either end, or in a row, make no empty page" with scenarios {
  with_tool(() => {
    write_file(
      "ep.fountain",
      "Title: Eko\n===\n\n===\n\nINT. BUKA - DAY\n\nAdé eats.\n\n===\n\n# Act two\n\n"
        + "===\n===\n\nEXT. ROAD - DAY\n\nAdé runs.\n\n===\n\n/* Act three is cut. */\n",
    )
    stdout = """
      -------------------------- page 1 --------------------------
      INT. BUKA - DAY

      Adé eats.

      -------------------------- page 2 --------------------------
      EXT. ROAD - DAY

      Adé runs.

      """
    expect run_command("ep.fountain --pages") == CommandResult { stdout }
  })
}

test "a page break where a page ends anyway adds no page" with scenarios {
  with_tool(() => {
    second = "EXT. BANK - DAY\n\nAdé gives up.\n"
    third = "EXT. ROAD - DAY\n\nAdé walks.\n"
    write_file("ep.fountain", "{bank_queue(54)}\n===\n\n{second}\n===\n\n{third}")
    rule = "-".repeat(26)
    stdout = "{rule} page 1 {rule}\n{bank_queue(54)}\n{rule} page 2 {rule}\n{second}\n"
      + "{rule} page 3 {rule}\n{third}"
    expect run_command("ep.fountain --pages") == CommandResult { stdout }
  })
}

test "a page break under a heading ends the page above it, unless the scene is empty"
    with scenarios {
  with_tool(() => {
    write_file(
      "ep.fountain",
      "INT. SHOP - DAY\n\nRain.\n\nINT. BUKA - DAY\n===\nAdé eats.\n\n"
        + "EXT. YARD - DAY\n\n===\n\nEXT. ROAD - DAY\n\nAdé runs.\n",
    )
    stdout = """
      -------------------------- page 1 --------------------------
      INT. SHOP - DAY

      Rain.

      -------------------------- page 2 --------------------------
      INT. BUKA - DAY

      Adé eats.

      EXT. YARD - DAY

      -------------------------- page 3 --------------------------
      EXT. ROAD - DAY

      Adé runs.

      """
    expect run_command("ep.fountain --pages") == CommandResult { stdout }
  })
}

test "other lines of = don't end a page" with scenarios {
  with_tool(() => {
    write_file(
      "ep.fountain",
      "INT. BUKA - DAY\n\nAdé eats.\n\n==\n\n=== Act two\n\n"
        + "The sign reads:\n===\nNo credit.\n\n= = =\n\nAdé pays.\n",
    )
    stdout = """
      -------------------------- page 1 --------------------------
      INT. BUKA - DAY

      Adé eats.

      The sign reads:
      ===
      No credit.

      Adé pays.

      """
    expect run_command("ep.fountain --pages") == CommandResult { stdout }
  })
}

test "days are judged on the pages that page breaks make" with scenarios {
  with_tool(() => {
    write_file("ep.fountain", two_acts)
    write_file("days.csv", "day,allowance,scenes\nMon,1/8,2\nTue,1/8,1\n")
    stdout = """
      Scene  Lines  Old  New  Change  Heading
      1          6  1/8  1/8       0  INT. STALL - DAY
      2         11  1/8  2/8    +1/8  EXT. ROAD - DAY
      Total     17  2/8  3/8    +1/8

      Day  Allowance  Old  New  Change  Verdict          Scenes
      Mon        1/8  1/8  2/8    +1/8  NOW OVER by 1/8  2
      Tue        1/8  1/8  1/8       0  fits             1

      Days over their allowance: 1 of 2. The old estimate missed 1.

      """
    expect run_command("ep.fountain days.csv") == CommandResult { exit_code: 1, stdout }
  })
}

test "a page break counts toward no scene, and doesn't end one" with scenarios {
  with_tool(() => {
    reasons = List.filled_by(7, at => "Reason {at + 1}.\n").join("")
    write_file(
      "ep.fountain",
      "{bank_queue(45)}\n===\n\nINT. OFFICE - DAY\n\nADÉ\n{reasons}\n===\n\n"
        + "EXT. BANK - DAY\n\nAdé leaves.\n\n===\n\nThe door shuts.\n",
    )
    write_file("days.csv", "day,allowance,scenes\nMon,1/8,2\nTue,7/8,1 3\n")
    stdout = """
      Scene  Lines  Old    New  Change  Heading
      1         47  5/8    7/8    +2/8  INT. BANK - DAY
      2         10  1/8    1/8       0  INT. OFFICE - DAY
      3          4  1/8    1/8       0  EXT. BANK - DAY
      Total     61  7/8  1 1/8    +2/8

      Day  Allowance  Old  New  Change  Verdict          Scenes
      Mon        1/8  1/8  1/8       0  fits             2
      Tue        7/8  6/8    1    +2/8  NOW OVER by 1/8  1 3

      Days over their allowance: 1 of 2. The old estimate missed 1.

      """
    expect run_command("ep.fountain days.csv") == CommandResult { exit_code: 1, stdout }
  })
}

test "a drawn script with page breaks has the model's pages and lengths" (seed: u64)
    with scenarios {
  var rng = random.new(seed)
  script = drawn.script_with_page_breaks(edit rng)
  with_tool(() => expect_pages_and_report_of(script, script.fountain()))
}
