// blockbot START TARGET
import cli
import io
import system
import ./drawing
import ./grid { Cell }
import ./planner
import ./report

// Plans how a robot of square modules rebuilds itself from one shape into another.
data Options {
  start: cli.File,   // a text file with # for each module, and . or a space for each gap
  target: cli.File,  // the shape to build, drawn on the same grid
}

Options is cli.Cli { start as "START", target as "TARGET" }

type BadInput { message: Text }

fn read_shape(file: cli.File) -> Set<Cell> {
  text = io.read_text(file.path()) catch e { fail BadInput { message: e.unquoted() } }
  drawing.parse(text) catch e { fail BadInput { message: "{file.text()}: {e.message()}" } }
}

fn run(options: Options) -> u8 {
  start = read_shape(options.start)
  target = read_shape(options.target)
  if start.size != target.size {
    fail BadInput {
      message: "the start has {start.size.with_noun("module", "modules")}, but the target has {target.size}",
    }
  }

  plan = planner.make(start, target)
  io.print_error(report.summary(plan))
  if plan.is_complete() { 0 } else { 1 }
}

fn main() -> u8 {
  options = cli.read<Options>("blockbot") catch e { return cli.report(e) }
  run(options) catch e { io.report(2, "blockbot: {system.unquoted_line(e.message)}") }
}
