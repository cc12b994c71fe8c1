// Which paragraphs are speeches, and which are action.
import server/scenarios { CommandResult, run_command, write_file }
import /src/main { with_tool }

test "action that opens with a name and a bracket is measured as action" with scenarios {
  with_tool(() => {
    write_file(
      "ep.fountain",
      "INT. A\n\nADE (30s) walks in from the rain and shakes his umbrella.\n"
        + "He looks around the empty shop, and then he rings the bell.\n".repeat(4),
    )
    write_file("days.csv", "day,allowance,scenes\nMon,1/8,1\n")
    stdout = """
      Scene  Lines  Old  New  Change  Heading
      1          7  2/8  1/8    -1/8  INT. A
      Total      7  2/8  1/8    -1/8

      Day  Allowance  Old  New  Change  Verdict   Scenes
      Mon        1/8  2/8  1/8    -1/8  now fits  1

      Days over their allowance: 0 of 1.

      """
    expect run_command("ep.fountain days.csv") == CommandResult { stdout }
  })
}

test "a name has small letters only in brackets, or after @" with scenarios {
  with_tool(() => {
    write_file(
      "ep.fountain",
      "INT. SHOP - DAY\n\nA (very) long queue.\nIt rains.\n\n"
        + "ADÉ (30s) comes in with BOLA (20s)\nand shuts the door.\n\n"
        + "ADÉ (cont'd)\nWho is last?\n\nBOLA (V.O.) (in Yoruba)\nYou are.\n\n"
        + "ADÉ (whispering\nAgain?\n\n@BOLA (20s) on tape\nAgain.\n",
    )
    stdout = """
      -------------------------- page 1 --------------------------
      INT. SHOP - DAY

      A (very) long queue.
      It rains.

      ADÉ (30s) comes in with BOLA (20s)
      and shuts the door.

                            ADÉ (cont'd)
                Who is last?

                            BOLA (V.O.) (in Yoruba)
                You are.

                            ADÉ (whispering
                Again?

                            BOLA (20s) on tape
                Again.

      """
    expect run_command("ep.fountain --pages") == CommandResult { stdout }
  })
}
