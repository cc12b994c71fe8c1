// eighths SCRIPT [SCHEDULE | --pages]
// eighths --block SCRIPT... [SCHEDULE.csv | --pages]
import cli
import io
import system
import ./days
import ./episodes { Episode, EpisodeNumber }
import ./layout { lay_out }
import ./measured { Measured }
import ./parser
import ./problem { Problem }
import ./report
import ./schedule

// Measures each scene of a script in eighths of a page, and flags the shooting days that are over
// their allowance.
data Options {
  // a script as plain text, then any schedule as CSV with the columns day, allowance and scenes
  files: List<cli.File>,
  block: Bool,  // take a script for each episode and any schedule, which ends in .csv, in any order
  pages: Bool,  // print the pages in place of the report
}
  where block or not inputs_in(files, block).scripts.is_empty(),
    "too few arguments for SCRIPT [SCHEDULE]: expected at least 1",
    block or inputs_in(files, block).schedules.size <= 1,
    "too many arguments for SCRIPT [SCHEDULE]: expected at most 2",
    not block or not inputs_in(files, block).scripts.is_empty(), "--block needs a script",
    not block or inputs_in(files, block).schedules.size <= 1, "--block takes at most one schedule",
    not pages or inputs_in(files, block).schedules.is_empty(), "--pages doesn't take a schedule"

Options is cli.Cli { files as "FILE" }

data Inputs { scripts: List<cli.File>, schedules: List<cli.File> }

// In a block, a schedule is told by its name. Otherwise, it comes after the script.
fn inputs_in(files: [cli.File], is_block: Bool) -> Inputs {
  if is_block {
    return Inputs {
      scripts: files.filter(file => not is_csv(file)),
      schedules: files.filter(is_csv),
    }
  }

  script = files.first_items(1)
  Inputs { scripts: script, schedules: files[script.size..] }
}

fn is_csv(file: cli.File) -> Bool { file.text().lower_ascii().ends_with(".csv") }

table Exit    | code: u8 {
  ok          | 0
  day_is_over | 1
  bad_input   | 2
  output_lost | 3
}

fn exit_for(shoot: [days.DayLength]) -> Exit {
  if shoot.any(day => day.verdict().is_over) { :day_is_over } else { :ok }
}

// Reads a file and passes on its text. A problem with either is given the file's name.
fn read_with<T: Owned>(file: cli.File, interpret: fn(Str) -> T fails Problem) -> T {
  text = io.read_text(file.path()) catch e { fail Problem { message: "{e.unquoted()}" } }
  interpret(text) catch e { fail Problem { message: "{file}: {e.message}" } }
}

fn run(options: Options) -> Exit {
  // All that's printed is one script's result, or one block's.
  claim never uses Stdout except [io.write_stdout]
  claim if succeeds { measure.calls.size == 1 and io.write_stdout.calls.size == 1 }
  claim before measure(_, is_block) { is_block == options.block }

  // That's the pages of what was measured, or the report on it and on the days added up from it.
  claim if succeeds {
    has_schedule = if options.block { options.files.any(is_csv) } else { options.files.size >= 2 }
    any measure(_, _) returned measured {
      if options.pages {
        io.printed() == report.printed_pages(measured)
      } else if not has_schedule {
        io.printed() == report.tables(measured, none)
      } else {
        any days.add_up(_, scenes) returned lengths {
          scenes == measured.scenes and io.printed() == report.tables(measured, lengths)
        }
      }
    }
  }

  // Nothing is lost between reading a file and measuring it.
  claim before lay_out(script) { parser.read_script returned script }
  claim before Episode.of(script) { parser.read_script returned script }
  claim before days.add_up(shoot, _) { schedule.read_schedule returned shoot }

  // **The exit code is 1 if any day is over its allowance, and otherwise 0.**
  claim if succeeds {
    result.code <= 1
      and (result.code == 1) == any days.add_up(_, _) returned lengths {
        lengths.any(day => day.eighths > day.allowance)
      }
  }

  // Nothing is printed for input that's refused.
  claim if fails Problem(_) { io.printed() == "" }

  inputs = inputs_in(options.files, options.block)
  measured = measure(inputs.scripts, options.block)
  if options.pages {
    io.write_stdout(report.printed_pages(measured))
    return :ok
  }

  file = inputs.schedules.first() else {
    io.write_stdout(report.tables(measured, none))
    return :ok
  }

  given = measured.episode_numbers()
  shoot = read_with(file, text => days.add_up(schedule.read_schedule(text, given), measured.scenes))
  io.write_stdout(report.tables(measured, shoot))
  exit_for(shoot)
}

fn measure(scripts: [cli.File], is_block: Bool) -> Measured {
  // The result has just the episodes that were read, or the script that was laid out.
  claim if succeeds {
    if is_block {
      any read_block(_) returned block {
        result.source == :block(block)
          and result.scenes == block.flat_map(episode => episode.scenes)
      }
    } else {
      any lay_out(_) returned layout {
        result.source == :script(layout.pages) and result.scenes == layout.scenes
      }
    }
  }

  if is_block { return Measured.of_block(read_block(scripts)) }
  Measured.of_script(read_with(scripts[0], text => lay_out(parser.read_script(text))))
}

// Returns the episodes in order of number.
fn read_block(scripts: [cli.File]) -> List<Episode> {
  // **Each script is in the block once, just as it was laid out, whatever else is given.**
  claim if succeeds {
    result.size == scripts.size and every episode in result { Episode.of returned episode }
  }

  claim if succeeds {
    result.all_distinct(episode => episode.number)
      and every at in 1..result.size { result[at - 1].number < result[at].number }
  }

  var block = List<Episode>(), sources = Map<EpisodeNumber, Text>()
  for file in scripts {
    episode = read_with(file, text => {
      found = Episode.of(parser.read_script(text))
      if sources.get(found.number) is some(other) {
        fail Problem.at(found.line, "there's already an episode {found.number}, in {other}")
      }

      found
    })

    sources[episode.number] = file.text()
    block.push(episode)
  }

  block.sort_by(episode => episode.number)
  block
}

fn main() -> u8 {
  claim after cli.read<Options>(_, _, _, _, _) returned _ { run called }
  claim every run(_) returned outcome { result == outcome.code }
  claim if run failed _ { result == 2 or result == 3 }
  claim if run failed Problem(_) { result == 2 and io.printed() == "" }

  options = cli.read<Options>("eighths") catch e { return cli.report(e) }
  exit = run(options) catch e {
    return match e {
      Problem(problem) =>
        io.report(Exit.bad_input.code, "eighths: {system.unquoted_line(problem.message)}")
      io.Error(reason) => io.report(Exit.output_lost.code, "eighths: output was lost: {reason}")
    }
  }

  exit.code
}
