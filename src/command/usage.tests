// The command line, and files or output that can't be used.
import server/scenarios { CommandResult, run_command, start_command, write_file }
import /src/main { refusal, with_tool }

fn usage_error(message: Str) -> CommandResult { refusal("{message} (see --help)") }

test "without --block, there's one script and at most one schedule" with scenarios {
  with_tool(() => {
    expect run_command("--pages")
      == usage_error("too few arguments for SCRIPT [SCHEDULE]: expected at least 1")
    expect run_command("episode episode days.csv")
      == usage_error("too many arguments for SCRIPT [SCHEDULE]: expected at most 2")
  })
}

test "a block needs a script, and takes one schedule at most" with scenarios {
  with_tool(() => {
    expect run_command("--block") == usage_error("--block needs a script")
    expect run_command("--block days.csv") == usage_error("--block needs a script")
    expect run_command("--block a.csv episode b.Csv")
      == usage_error("--block takes at most one schedule")
    expect run_command("--pages days.csv episode --block")
      == usage_error("--pages doesn't take a schedule")
  })
}

test "a script that can't be read is refused by name" with scenarios {
  with_tool(() => {
    write_file("latin1", [0xe9])
    write_file("twice", "INT. A #1#\nINT. B #1#")
    expect run_command("missing") == refusal("missing: no such file or folder")
    expect run_command("latin1") == refusal("latin1: it isn't UTF-8 text")
    expect run_command("twice") == refusal("twice: line 2: there's already a scene 1")
  })
}

test "output that can't be written is reported" with scenarios {
  with_tool(() => {
    process = start_command("episode")
    process.close_output()
    expect process.wait_for_exit(1m) == 3
  })
}
