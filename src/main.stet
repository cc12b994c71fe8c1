// eighths SCRIPT [--pages]
import cli
import io
import system
import ./galley { Galley }
import ./lengths { SceneLength }
import ./pages { Page }
import ./parser
import ./problem { Problem }
import ./report

// Measures each scene of a script in eighths of a page.
data Options {
  script: cli.File,
  pages: Bool,  // print the pages in place of the report
}

Options is cli.Cli { script as "SCRIPT" }

table Exit    | code: u8 {
  ok          | 0
  bad_input   | 2
  output_lost | 3
}

// Reads a file and passes on its text. A problem with either is given the file's name.
fn read_with<T: Owned>(file: cli.File, interpret: fn(Str) -> T fails Problem) -> T {
  text = io.read_text(file.path()) catch e { fail Problem { message: "{e.unquoted()}" } }
  interpret(text) catch e { fail Problem { message: "{file}: {e.message}" } }
}

data Layout { pages: List<Page>, scenes: List<SceneLength> }

fn lay_out(text: Str) -> Layout {
  script = parser.read_script(text)
  laid_out = pages.paginate(Galley.of(script), pages.lines_per_page) catch e {
    line = if e.scene is some(position) { script.scenes[position].line } else { 1 }
    fail Problem.at(
      line,
      "a heading or a name in this scene leaves no room on the page for what follows it",
    )
  }

  Layout { scenes: lengths.measure(script.scenes, laid_out), pages: laid_out }
}

fn run(options: Options) -> Exit {
  layout = read_with(options.script, text => lay_out(text))
  if options.pages {
    io.write_stdout(report.printed_pages(layout.pages))
    return :ok
  }

  io.write_stdout(report.scene_table(layout.scenes))
  :ok
}

fn main() -> u8 {
  options = cli.read<Options>("eighths") catch e { return cli.report(e) }
  exit = run(options) catch e {
    return match e {
      Problem(problem) =>
        io.report(Exit.bad_input.code, "eighths: {system.unquoted_line(problem.message)}")
      io.Error(reason) => io.report(Exit.output_lost.code, "eighths: output was lost: {reason}")
    }
  }

  exit.code
}
