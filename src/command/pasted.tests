// Invisible characters, and the kinds of line break.
import random
import server/scenarios { CommandResult, run_command, write_file }
import /src/drawn
import /src/main { expect_pages_and_report_of, with_tool }

test "invisible letters and accents hide no heading, blank line or page break" with scenarios {
  with_tool(() => {
    write_file(
      "ep.fountain",
      "INT. A\n\nRain.\n\n===\u{fe0f}\n\n\u{fe0f}INT. B\n\nADE\nHi.\n\u{fe0f}\nBOLA\nHo.\n\n"
        + "Wind.\n\nWind.\n\n\u{34f}INT. C\n\nSun.\n\n\u{3164}INT. ❤\u{fe0f} CLUB\n\nMusic.\n",
    )
    write_file("days.csv", "day,allowance,scenes\nMon,1/8,2\nTue,2/8,1 3\n")
    stdout = """
      Scene  Lines  Old  New  Change  Heading
      1          3  1/8  1/8       0  INT. A
      2         11  1/8  2/8    +1/8  INT. B
      3          4  1/8  1/8       0  INT. C
      4          4  1/8  1/8       0  INT. ❤\u{fe0f} CLUB
      Total     22  4/8  5/8    +1/8

      Day  Allowance  Old  New  Change  Verdict          Scenes
      Mon        1/8  1/8  2/8    +1/8  NOW OVER by 1/8  2
      Tue        2/8  2/8  2/8       0  fits             1 3

      Days over their allowance: 1 of 2. The old estimate missed 1.
      Scenes not scheduled: 4

      """
    expect run_command("ep.fountain days.csv") == CommandResult { exit_code: 1, stdout }
  })
}

test "a joiner or a variation selector doesn't let a day be named twice" with scenarios {
  (name, twin) = each(("Ajé", "Ajé\u{200c}"), ("Ajé", "Ajé\u{200d}"), ("Mon", "Mon\u{fe0f}"))
  with_tool(() => {
    write_file("ep.fountain", "INT. A\n\nINT. B\n")
    write_file("days.csv", "day,allowance,scenes\n{name},1/8,1\n{twin},1/8,2\n")
    outcome = run_command("ep.fountain days.csv")
    expect outcome.exit_code == 2 and outcome.stdout == ""
    expect outcome.stderr.starts_with("eighths: days.csv: line 3: there's already a day called")
  })
}

test "a script is measured as it looks, whatever was pasted into it" (seed: u64) with scenarios {
  var rng = random.new(seed)
  script = drawn.script(edit rng)
  text = drawn.pasted(edit rng, script.fountain())
  with_tool(() => expect_pages_and_report_of(script, text))
}

test "a soft line break right after a lone CR makes a blank line" with scenarios {
  with_tool(() => {
    write_file(
      "ep.fountain",
      "INT. A\r\rRain.\r\u{b}.FLASHBACK\r"
        + "\rWind.\r".repeat(5)
        + "\rINT. C\r\rADE\rHi.\r\u{2028}BOLA\rHo.\r",
    )
    write_file("days.csv", "day,allowance,scenes\nMon,1/8,2\n")
    stdout = """
      Scene  Lines  Old  New  Change  Heading
      1          3  1/8  1/8       0  INT. A
      2         12  1/8  2/8    +1/8  FLASHBACK
      3          8  1/8  1/8       0  INT. C
      Total     23  3/8  4/8    +1/8

      Day  Allowance  Old  New  Change  Verdict          Scenes
      Mon        1/8  1/8  2/8    +1/8  NOW OVER by 1/8  2

      Days over their allowance: 1 of 1. The old estimate missed 1.
      Scenes not scheduled: 1 3

      """
    expect run_command("ep.fountain days.csv") == CommandResult { exit_code: 1, stdout }
  })
}

test "a script is the same whether its lines end in LF, CRLF or CR" (seed: u64) with scenarios {
  var rng = random.new(seed)
  script = drawn.script_with_page_breaks(edit rng)
  var text = ""
  for line in script.fountain().lines() {
    if not line.is_empty() { text.add(drawn.commented(edit rng, line).0) }
    text.add(drawn.one_of(edit rng, ["\n", "\n", "\u{b}", "\u{200b}\u{2028}"]))
  }

  with_tool(() => {
    for line_end in ["\n", "\r\n", "\r"] {
      expect_pages_and_report_of(script, text.replace("\n", line_end))
    }
  })
}
