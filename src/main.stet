// eighths SCRIPT [SCHEDULE | --pages]
// eighths --block SCRIPT... [SCHEDULE.csv | --pages]
import cli
import io
import system
import ./days
import ./episodes { Episode, EpisodeNumber }
import ./layout { lay_out }
import ./parser
import ./problem { Problem }
import ./report
import ./schedule

// Measures each scene of a script in eighths of a page, and flags the shooting days that are over
// their allowance.
data Options {
  // a script as plain text, then any schedule as CSV with the columns day, allowance and scenes
  files: List<cli.File>,
  block: Bool,  // take a script for each episode and any schedule, which ends in .csv, in any order
  pages: Bool,  // print the pages in place of the report
}
  where block or files.size >= 1, "too few arguments for SCRIPT [SCHEDULE]: expected at least 1",
    block or files.size <= 2, "too many arguments for SCRIPT [SCHEDULE]: expected at most 2",
    not block or files.any(file => not is_csv(file)), "--block needs a script",
    not block or files.count(is_csv) <= 1, "--block takes at most one schedule",
    not (pages and if block { files.any(is_csv) } else { files.size == 2 }),
    "--pages doesn't take a schedule"

Options is cli.Cli { files as "FILE" }

fn is_csv(file: cli.File) -> Bool { file.text().lower_ascii().ends_with(".csv") }

table Exit    | code: u8 {
  ok          | 0
  day_is_over | 1
  bad_input   | 2
  output_lost | 3
}

fn exit_for(shoot: [days.DayLength]) -> Exit {
  if shoot.any(day => day.verdict().is_over) { :day_is_over } else { :ok }
}

// Reads a file and passes on its text. A problem with either is given the file's name.
fn read_with<T: Owned>(file: cli.File, interpret: fn(Str) -> T fails Problem) -> T {
  text = io.read_text(file.path()) catch e { fail Problem { message: "{e.unquoted()}" } }
  interpret(text) catch e { fail Problem { message: "{file}: {e.message}" } }
}

fn run(options: Options) -> Exit {
  // All that's printed is one script's result, or one block's.
  claim never uses Stdout except [run_script, run_block]
  claim if succeeds {
    (run_script.calls.size, run_block.calls.size) == if options.block { (0, 1) } else { (1, 0) }
  }

  // Nothing is lost between reading a file and measuring it.
  claim before lay_out(script) { parser.read_script returned script }
  claim before Episode.of(script) { parser.read_script returned script }
  claim before days.add_up(shoot, _) { schedule.read_schedule returned shoot }

  // **The exit code is 1 if any day is over its allowance, and otherwise 0.**
  claim if succeeds {
    result.code <= 1
      and (result.code == 1) == any days.add_up(_, _) returned lengths {
        lengths.any(day => day.eighths > day.allowance)
      }
  }

  // Nothing is printed for input that's refused.
  claim if fails Problem(_) { io.printed() == "" }

  if options.block { run_block(options) } else { run_script(options) }
}

fn run_script(options: Options) -> Exit {
  // What's printed is the report on the script that was laid out, and on the days added up from it.
  claim if succeeds {
    any lay_out(_) returned layout {
      if options.pages {
        io.printed() == report.printed_pages(layout.pages)
      } else if options.files.size < 2 {
        io.printed() == report.scene_table(layout.scenes)
      } else {
        any days.add_up(_, scenes) returned lengths {
          scenes == layout.scenes
            and io.printed() == "{report.scene_table(scenes)}\n{report.day_table(lengths, scenes)}"
        }
      }
    }
  }

  laid_out = read_with(options.files[0], text => lay_out(parser.read_script(text)))
  if options.pages {
    io.write_stdout(report.printed_pages(laid_out.pages))
    return :ok
  }

  scene_table = report.scene_table(laid_out.scenes)
  file = options.files.get(1) else {
    io.write_stdout(scene_table)
    return :ok
  }

  shoot = read_with(file, text => days.add_up(schedule.read_schedule(text), laid_out.scenes))
  io.write_stdout("{scene_table}\n{report.day_table(shoot, laid_out.scenes)}")
  exit_for(shoot)
}

fn run_block(options: Options) -> Exit {
  // What's printed is the report on the episodes that were read, and on the days added up from
  // them.
  claim if succeeds {
    any read_block(_) returned block {
      if options.pages {
        io.printed() == report.block_pages(block)
      } else if not options.files.any(is_csv) {
        io.printed() == report.block_tables(block)
      } else {
        any days.add_up(_, scenes) returned lengths {
          scenes == block.flat_map(episode => episode.scenes)
            and io.printed() == report.scheduled_block_tables(block, lengths)
        }
      }
    }
  }

  block = read_block(options.files.filter(file => not is_csv(file)))
  if options.pages {
    io.write_stdout(report.block_pages(block))
    return :ok
  }

  file = options.files.first_where(is_csv) else {
    io.write_stdout(report.block_tables(block))
    return :ok
  }

  given = Set.of(block.map(episode => episode.number))
  scenes = episodes.all_scenes(block)
  shoot = read_with(file, text => days.add_up(schedule.read_schedule(text, given), scenes))
  io.write_stdout(report.scheduled_block_tables(block, shoot))
  exit_for(shoot)
}

// Returns the episodes in order of number.
fn read_block(scripts: [cli.File]) -> List<Episode> {
  // **Each script is in the block once, just as it was laid out, whatever else is given.**
  claim if succeeds {
    result.size == scripts.size and every episode in result { Episode.of returned episode }
  }

  claim if succeeds {
    result.all_distinct(episode => episode.number)
      and every at in 1..result.size { result[at - 1].number < result[at].number }
  }

  var block = List<Episode>(), sources = Map<EpisodeNumber, Text>()
  for file in scripts {
    episode = read_with(file, text => {
      found = Episode.of(parser.read_script(text))
      if sources.get(found.number) is some(other) {
        fail Problem.at(found.line, "there's already an episode {found.number}, in {other}")
      }

      found
    })

    sources[episode.number] = file.text()
    block.push(episode)
  }

  block.sort_by(episode => episode.number)
  block
}

fn main() -> u8 {
  claim after cli.read<Options>(_, _, _, _, _) returned _ { run called }
  claim every run(_) returned outcome { result == outcome.code }
  claim if run failed _ { result == 2 or result == 3 }
  claim if run failed Problem(_) { result == 2 and io.printed() == "" }

  options = cli.read<Options>("eighths") catch e { return cli.report(e) }
  exit = run(options) catch e {
    return match e {
      Problem(problem) =>
        io.report(Exit.bad_input.code, "eighths: {system.unquoted_line(problem.message)}")
      io.Error(reason) => io.report(Exit.output_lost.code, "eighths: output was lost: {reason}")
    }
  }

  exit.code
}
