// Notes and cuts.
import random
import server/scenarios { CommandResult, run_command, write_file }
import /src/drawn
import /src/main { expect_pages_and_report_of, expect_pages_of, refusal, with_tool }

test "the text around a comment is one line, unless the comment has a blank line" with scenarios {
  with_tool(() => {
    write_file(
      "ep.fountain",
      "INT. A\n\nRain[[too\nmuch?]] falls.\n\nADE\nI am /* very,\nvery,\nvery */wet.\n"
        + "[[Cut\nthis?]]\nAnd cold./*\n\nINT. B\n\nSun.\n\n*/INT. C\n\nWind.\n",
    )
    stdout = """
      -------------------------- page 1 --------------------------
      INT. A

      Rain falls.

                            ADE
                I am wet.
                And cold.

      INT. C

      Wind.

      """
    expect run_command("ep.fountain --pages") == CommandResult { stdout }
  })
}

test "a heading keeps its number after a note that runs over a line" with scenarios {
  with_tool(() => {
    write_file(
      "ep.fountain",
      "INT. A\n\nRain.\n\nINT. B [[day or\nnight?]] #1A#\n\nSun.\n\nINT. C\n"
        + "\nWind.\n".repeat(5),
    )
    write_file("days.csv", "day,allowance,scenes\nMon,1/8,2\n")
    stdout = """
      Scene  Lines  Old  New  Change  Heading
      1          3  1/8  1/8       0  INT. A
      1A         4  1/8  1/8       0  INT. B
      2         12  1/8  2/8    +1/8  INT. C
      Total     19  3/8  4/8    +1/8

      Day  Allowance  Old  New  Change  Verdict          Scenes
      Mon        1/8  1/8  2/8    +1/8  NOW OVER by 1/8  2

      Days over their allowance: 1 of 1. The old estimate missed 1.
      Scenes not scheduled: 1 1A

      """
    expect run_command("ep.fountain days.csv") == CommandResult { exit_code: 1, stdout }
  })
}

test "a comment changes nothing, wherever it is and however it's broken" (seed: u64)
    with scenarios {
  var rng = random.new(seed)
  script = drawn.script_with_page_breaks(edit rng)
  lines = script.fountain().lines()
  var text = ""
  for at, line in lines {
    if not line.is_empty() { text.add(drawn.commented(edit rng, line).0) }

    // A comment with a blank line in it parts two lines, just as a line break does.
    is_between_lines = not line.is_empty() and not lines[at + 1].is_empty()
    cut = drawn.one_of(edit rng, ["/*\n\n*/", "[[a\nb\n \t\u{a0}\nc]]", "/*a\n\n\nb\n*/"])
    text.add(if is_between_lines and rng.chance(0.2) { cut } else { "\n" })
  }

  with_tool(() => expect_pages_and_report_of(script, text))
}

test "a note that's still open when the next one opens is refused" with scenarios {
  with_tool(() => {
    write_file("ep.fountain", "INT. A\n\nRain. [[fix this\n\nINT. B\n\nFog. [[too slow?]]\n")
    expect run_command("ep.fountain") == refusal(
      "ep.fountain: line 3: a comment isn't closed with ]] before the next one opens, on line 7"
    )
  })
}

test "comments change nothing, and any that's left open is refused" (seed: u64) with scenarios {
  var rng = random.new(seed)
  script = drawn.script(edit rng)

  // `ends` has where each comment's closer is, and the line on which that comment opens.
  var text = "", ends = List<(Int, Int)>()
  for line in script.fountain().lines() {
    text.add(line)
    if not line.is_empty() and (ends.is_empty() or rng.chance(0.1)) {
      (opener, closer) = if rng.chance(0.5) { ("[[", "]]") } else { ("/*", "*/") }
      opened_on = text.count("\n") + 1
      text.add(opener + if rng.chance(0.5) { "too slow?" } else { "\n\nINT. CUT\n\nRain.\n" })
      ends.push((text.size, opened_on))
      text.add(closer)
    }

    text.add("\n")
  }

  (forgotten, line_number) = ends[rng.below(ends.size)]
  with_tool(() => {
    expect_pages_of(script, text)
    write_file("open", "{text[..forgotten]}{text[forgotten + 2..]}")
    outcome = run_command("open")
    expect outcome.exit_code == 2
    expect outcome.stderr.starts_with("eighths: open: line {line_number}: a comment ")
  })
}

test "a refusal names the line where the text around a comment starts" (seed: u64) with scenarios {
  var rng = random.new(seed)
  above = drawn.commented(edit rng, "INT. A #1#").0 + "\n\n"
  indent = drawn.one_of(edit rng, ["", " ", "\t\u{a0}"])
  with_tool(() => {
    for (line, message) in [
      ("INT. B #1#", "there's already a scene 1"),
      ("2 INT. B #3#", "this heading is numbered 2 in front"),
      ("Est. 1962, says the sign.", "this could be action or a heading"),
    ] {
      (typed, line_breaks_before) = drawn.commented(edit rng, "{indent}{line}")
      write_file("script", "{above}{typed}")
      starts_on = above.count("\n") + line_breaks_before + 1
      expect run_command("script").stderr
        .starts_with("eighths: script: line {starts_on}: {message}")
    }
  })
}
