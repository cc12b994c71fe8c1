// Title pages, sections and synopses.
import random
import server/scenarios { CommandResult, run_command, write_file }
import /src/drawn
import /src/main { expect_pages_of, with_tool }

test "a title page that starts with Episode: isn't printed" with scenarios {
  with_tool(() => {
    write_file(
      "script",
      "Episode: 4\nTitle: Balogun Market\n\n# Act one\n\n"
        + "1. INT. SHOP - DAY\n#EndSARS trends on every phone.\n\n## The row\n\n#\n\n"
        + "#1 on the list is rice.\n\n2 EXT. ROAD - DAY\n\nRain.\n",
    )
    stdout = """
      -------------------------- page 1 --------------------------
      INT. SHOP - DAY

      #EndSARS trends on every phone.

      #1 on the list is rice.

      EXT. ROAD - DAY

      Rain.

      """
    expect run_command("script --pages") == CommandResult { stdout }
  })
}

test "a title page changes nothing, whichever key comes first" (seed: u64) with scenarios {
  var rng = random.new(seed)
  script = drawn.script(edit rng)
  title_page = drawn.title_page(edit rng)
  with_tool(() => expect_pages_of(script, "{title_page}\n{script.fountain()}"))
}

test "sections and synopses between paragraphs change nothing" (seed: u64) with scenarios {
  var rng = random.new(seed)
  script = drawn.script(edit rng)
  var text = ""
  for at, element in script.elements {
    if script.needs_blank_above(at) or not script.follows_heading(at) or rng.chance(0.5) {
      text.add("\n")
    }

    while rng.chance(0.4) {
      sections: List<Text> = ["# Act one\n", "###\tThe row\n", "#\u{a0}Two\n", "#\n", "##\n\n"]
      text.add(drawn.one_of(edit rng, sections + ["= They meet.\n", "==\n\n", "=== Act two\n"]))
    }

    text.add(element.fountain())
  }

  with_tool(() => expect_pages_of(script, text))
}
