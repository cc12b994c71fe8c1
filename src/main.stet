// eighths SCRIPT [SCHEDULE | --pages]
import cli
import io
import system
import ./days
import ./layout { lay_out }
import ./parser
import ./problem { Problem }
import ./report
import ./schedule

// Measures each scene of a script in eighths of a page, and flags the shooting days that are over
// their allowance.
data Options {
  script: cli.File,     // the script, as plain text
  schedule: cli.File?,  // CSV with the columns day, allowance and scenes
  pages: Bool,          // print the pages in place of the report
} where not (pages and schedule is not none), "--pages doesn't take a schedule"

Options is cli.Cli { script as "SCRIPT", schedule as "SCHEDULE" }

table Exit    | code: u8 {
  ok          | 0
  day_is_over | 1
  bad_input   | 2
  output_lost | 3
}

// Reads a file and passes on its text. A problem with either is given the file's name.
fn read_with<T: Owned>(file: cli.File, interpret: fn(Str) -> T fails Problem) -> T {
  text = io.read_text(file.path()) catch e { fail Problem { message: "{e.unquoted()}" } }
  interpret(text) catch e { fail Problem { message: "{file}: {e.message}" } }
}

fn run(options: Options) -> Exit {
  // What's printed is the report on the script that was laid out, and on the days added up from it.
  claim if succeeds {
    any lay_out(_) returned layout {
      if options.pages {
        io.printed() == report.printed_pages(layout.pages)
      } else if options.schedule is none {
        io.printed() == report.scene_table(layout.scenes)
      } else {
        any days.add_up(_, scenes) returned lengths {
          scenes == layout.scenes
            and io.printed() == "{report.scene_table(scenes)}\n{report.day_table(lengths, scenes)}"
        }
      }
    }
  }

  // Nothing is lost between reading a file and measuring it.
  claim before lay_out(script) { parser.read_script returned script }
  claim before days.add_up(shoot, _) { schedule.read_schedule returned shoot }

  // **The exit code is 1 if any day is over its allowance, and otherwise 0.**
  claim if succeeds {
    result.code <= 1
      and (result.code == 1) == any days.add_up(_, _) returned lengths {
        lengths.any(day => day.eighths > day.allowance)
      }
  }

  // Nothing is printed for input that's refused.
  claim if fails Problem(_) { io.printed() == "" }

  laid_out = read_with(options.script, text => lay_out(parser.read_script(text)))
  if options.pages {
    io.write_stdout(report.printed_pages(laid_out.pages))
    return :ok
  }

  scene_table = report.scene_table(laid_out.scenes)
  file = options.schedule else {
    io.write_stdout(scene_table)
    return :ok
  }

  shoot = read_with(file, text => days.add_up(schedule.read_schedule(text), laid_out.scenes))
  io.write_stdout("{scene_table}\n{report.day_table(shoot, laid_out.scenes)}")
  if shoot.any(day => day.verdict().is_over) { :day_is_over } else { :ok }
}

fn main() -> u8 {
  claim after cli.read<Options>(_, _, _, _, _) returned _ { run called }
  claim every run(_) returned outcome { result == outcome.code }
  claim if run failed _ { result == 2 or result == 3 }
  claim if run failed Problem(_) { result == 2 and io.printed() == "" }

  options = cli.read<Options>("eighths") catch e { return cli.report(e) }
  exit = run(options) catch e {
    return match e {
      Problem(problem) =>
        io.report(Exit.bad_input.code, "eighths: {system.unquoted_line(problem.message)}")
      io.Error(reason) => io.report(Exit.output_lost.code, "eighths: output was lost: {reason}")
    }
  }

  exit.code
}
