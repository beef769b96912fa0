// blockbot START TARGET... [-o FILE] [--seconds N] [--no-unwind] [--place] [--loop] [--trim]
import cli
import io
import system
import ./drawing { Drawing }
import ./drawing_file
import ./output
import ./report
import ./show
import ./svg
import ./trimming

// Plans and animates how a robot of square modules rebuilds itself from one shape into others.
data Options {
  start: cli.File,    // a text file with # for each module, and . or a space for each gap
  targets: Targets,   // the shapes to build, in order, drawn on the same grid
  out: cli.File?,     // save the SVG here, instead of printing it
  seconds: Seconds?,  // how long all the moves take
  no_unwind: Bool,    // stop where the plan gets stuck, instead of unwinding the shapes
  place: Bool,        // shift each target to a nearby place that takes few moves
  loops: Bool,        // end by going back to START, so that the film repeats with no jump
  trim: Bool,         // take outlying modules from each drawing that has more than the smallest
}

type Targets = List<cli.File> where it.size > 0

// A browser keeps an animation's times in 32 bits, as fractions of its length. In a film that's
// much longer than this, they're too coarse to time the pauses.
type Seconds = Int where 1 <= it <= 100_000, "has to be from 1 to 100000"

Options is cli.Cli {
  start as "START",
  targets as "TARGET",
  out as "-o --out",
  seconds as "--seconds N",
  loops as "--loop"
}

type BadInput { message: Text }

// The SVG goes where it was asked for, and to a file only once that's found to be none of the
// drawings. output.stet has the checks that make this so.
claim before io.save_or_print(out, _) {
  last cli.read<Options>(_, _, _, _, _) returned options
    and identical(out, options.out?.path())
    and if out is some(path) {
      io.is_same_file(options.start.path(), path) returned false
        and every target in options.targets { io.is_same_file(target.path(), path) returned false }
    }
}

// Nor does it go to any other drawing, unless that couldn't be read.
claim before io.save_or_print(out, _) {
  if out is some(path) { last drawing_file.is_readable_drawing(path) returned false }
}

claim never uses files except [files.read, io.save_or_print]

// Reads one of the show's drawings, and fails if -o names the same file.
fn read_unless_output(file: cli.File, out: cli.File?) -> Drawing {
  claim if succeeds and out is some(other) {
    io.is_same_file(file.path(), other.path()) returned false
  }

  text = io.read_text(file.path()) catch e { fail BadInput { message: e.unquoted() } }
  if out is some(other) { output.check_against_input(other, file) }
  cells = drawing.parse(text) catch e { fail BadInput { message: "{file.text()}: {e.message()}" } }
  Drawing { name: file.text(), cells }
}

fn check_sizes(start: Drawing, targets: [Drawing]) {
  size = start.cells.size
  other = targets.first_where(target => target.cells.size != size) else return
  message = if targets.size == 1 {
    "the start has {size.with_noun("module", "modules")}, but the target has {other.cells.size}"
  } else {
    "{other.name} has {other.cells.size.with_noun("module", "modules")}, but the start has {size}"
  }

  fail BadInput { message }
}

// Returns 0 for a complete show, and 1 for one that got stuck.
fn run(options: Options) -> u8 {
  // There's one show, through the drawings in the order that they were given.
  claim show.make.calls.size <= 1
  claim before trimming.fit(start, targets) {
    (any read_unless_output(file, _) returned shape {
      identical(file, options.start) and identical(shape, start)
    })
      and targets.size == options.targets.size
      and every i in 0..targets.size {
        any read_unless_output(file, _) returned shape {
          identical(file, options.targets[i]) and identical(shape, targets[i])
        }
      }
  }

  // Nobody waits for trimming or planning before -o has been checked.
  claim before trimming.fit(_, _) {
    if options.out is some(file) { output.check_before_planning(file) returned _ }
  }

  // Without --trim, there's nothing to trim.
  claim before trimming.fit(start, targets) { options.trim or trimming.sizes_agree(start, targets) }
  claim before show.make(start, targets, _) {
    last trimming.fit returned shapes
      and identical(start, shapes.start)
      and identical(targets, shapes.targets[..])
  }

  claim before show.make(_, _, settings) {
    settings.places == options.place
      and settings.loops == options.loops
      and settings.may_unwind != options.no_unwind
  }

  // The picture, the summary and the exit code are all about that show.
  claim before svg.render(drawn, _) { last show.make returned made and identical(made, drawn) }
  claim before io.print_error(words) {
    last show.make returned made and report.gives_verdict(words, made)
  }

  claim before io.print_error(words) {
    last trimming.fit returned shapes
      and every loss in shapes.losses { words.contains(report.loss_line(loss)) }
  }

  claim if succeeds {
    io.save_or_print returned _
      and io.print_error called
      and last show.make returned made
      and result == if made.is_complete() { 0 } else { 1 }
  }

  start = read_unless_output(options.start, options.out)
  targets = options.targets.map(file => read_unless_output(file, options.out))
  prove if options.out?.path() is some(path) {
    every target in options.targets { io.is_same_file(target.path(), path) returned false }
  }

  if not options.trim { check_sizes(start, targets) }
  if options.out is some(file) { output.check_before_planning(file) }
  fitted = trimming.fit(start, targets)

  settings = show.Settings {
    places: options.place,
    loops: options.loops,
    may_unwind: not options.no_unwind,
  }

  played = show.make(fitted.start, fitted.targets, settings)
  output.save(options.out, svg.render(played, options.seconds.map(seconds => F64(seconds))))
  io.print_error(report.summary(played, fitted.losses))
  if played.is_complete() { 0 } else { 1 }
}

fn report_error(exit_code: u8, message: Str) -> u8 {
  io.report(exit_code, "blockbot: {system.unquoted_line(message)}")
}

fn main() -> u8 {
  // No failure exits with a show's code.
  claim if result <= 1 and not cli.report called { last run returned code and code == result }

  options = cli.read<Options>("blockbot") catch e { return cli.report(e) }
  run(options) catch failure {
    match failure {
      BadInput(bad) => report_error(2, bad.message)
      output.Problem(:would_replace_drawing(name)) =>
        report_error(2, "the SVG would replace the drawing {name}")
      output.Problem(:unwritable(reason)) => report_error(3, "couldn't write the SVG: {reason}")
    }
  }
}
