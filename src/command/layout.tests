// How lines wrap, where pages end, and how long that makes a scene.
import random
import server/scenarios { CommandResult, run_command, write_file }
import ./samples { bank_queue, long_wait, scene_report }
import /src/drawn
import /src/main { expect_pages_of, pages_in, refusal, with_tool }

test "--pages prints the layout" with scenarios {
  with_tool(() => {
    write_file("speech", "INT. A\n\nADE\n" + "No.\n".repeat(54))
    name = " ".repeat(22)
    line = " ".repeat(10) + "No.\n"
    rule = "-".repeat(26)
    first = "{rule} page 1 {rule}\nINT. A\n\n{name}ADE\n{line.repeat(52)}{name}(MORE)\n"
    second = "{rule} page 2 {rule}\n{name}ADE (CONT'D)\n{line}{line}"
    expect run_command("speech --pages") == CommandResult { stdout: "{first}\n{second}" }
  })
}

test "lines wrap by their columns, however their tone marks are typed" with scenarios {
  composed = "\u{1ecc}\u{300}\u{1e63}\u{1ecd}\u{301}"
  decomposed = "O\u{323}\u{300}s\u{323}o\u{323}\u{301}"
  with_tool(() => {
    write_file(
      "ep.fountain",
      "INT. SHOP - DAY\n\n{"x".repeat(61)} and a well-known  sign.\n\n"
        + "ADÉ\n(turning to the long queue outside)\n"
        + "{composed}{" {composed}".repeat(9)}\n{decomposed}{" {decomposed}".repeat(9)}\n"
        + "{"日".repeat(18)}\n",
    )
    stdout = """
      -------------------------- page 1 --------------------------
      INT. SHOP - DAY

      {"x".repeat(60)}
      x and a well-known  sign.

                            ADÉ
                      (turning to the long
                      queue outside)
                {composed}{" {composed}".repeat(8)}
                {composed}
                {decomposed}{" {decomposed}".repeat(8)}
                {decomposed}
                {"日".repeat(17)}
                日

      """
    expect run_command("ep.fountain --pages") == CommandResult { stdout }
  })
}

test "a speech that runs over a page resumes under its name, at a parenthetical" with scenarios {
  with_tool(() => {
    write_file("ep.fountain", long_wait())
    stdout =
      "-------------------------- page 1 --------------------------\n{bank_queue(47)}\n" + """
                              BỌ́LÁ (V.O.)
                  One.
                  Two.
                  Three.
                              (MORE)

        -------------------------- page 2 --------------------------
                              BỌ́LÁ (V.O.) (CONT'D)
                        (sighs)
                  Four.
                  Five.

                                                             CUT TO:

        """
    expect run_command("ep.fountain --pages") == CommandResult { stdout }
  })
}

test "a heading and a name go to the next page with their first words" with scenarios {
  with_tool(() => {
    write_file("ep.fountain", "{bank_queue(50)}\nEXT. ROAD - DAY\n\nADÉ\n(low)\nWait for me.\n")
    stdout =
      "-------------------------- page 1 --------------------------\n{bank_queue(50)}\n" + """
        -------------------------- page 2 --------------------------
        EXT. ROAD - DAY

                              ADÉ
                        (low)
                  Wait for me.

        """
    expect run_command("ep.fountain --pages") == CommandResult { stdout }
  })
}

test "a name that's taller than a page is refused" with scenarios {
  with_tool(() => {
    write_file("tall", "INT. A\n\nRain.\n\nINT. B\n\n{"ADE ".repeat(600)}\nNo.")
    expect run_command("tall") == refusal(
      "tall: line 5: a heading or a name in this scene leaves no room on the page for what follows it"
    )
  })
}

test "a drawn script's pages are printed as the model lays them out" (seed: u64) with scenarios {
  var rng = random.new(seed)
  script = drawn.script(edit rng)
  with_tool(() => expect_pages_of(script, script.fountain()))
}

test "each scene's length is compared with its old estimate" with scenarios {
  with_tool(() => {
    expect run_command("episode") == CommandResult { stdout: scene_report }
  })
}

// Fountain's marks, and characters that print nothing, which a careless script has in any order.
table Scrap     | text: Str {
  line_break    | "\n"
  blank_line    | "\r\n\r\n"
  heading       | "\nINT. "
  forced        | "\n\n."
  name          | "\n\nADE\n"
  at_sign       | "\n\n@"
  action        | "\n\n!"
  transition    | "\n\n>"
  section       | "\n#"
  page_break    | "\n\n===\n"
  note          | "[[\n]]"
  open_bracket  | "("
  close_bracket | ")"
  word          | "no "
  tab           | "\t"
  accent        | "\u{301}"
  invisible     | "\u{200b}"
  control       | "\0"
}

// These are too few to make a heading or a name as tall as a page, which would be refused.
type Scraps = List<Scrap> where it.size <= 100

test "a careless script's scenes count just the printed rows" (scraps: Scraps) with scenarios {
  with_tool(() => {
    write_file("scraps", "INT. A\n" + scraps.map(scrap => scrap.text).join("").repeat(8))
    printed = run_command("scraps --pages")
    measured = run_command("scraps")
    expect (printed.exit_code, measured.exit_code) == (0, 0)
    total = measured.stdout.lines().last() else ""
    expect total.words().get(1) == "{pages_in(printed.stdout).sum(rows => rows.size)}"
  })
}
