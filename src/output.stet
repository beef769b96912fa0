// Writes the SVG, and makes sure that -o never costs the user a drawing or a long wait.
//
// The file that -o names is checked at three times:
// 1. `check_against_input`, as each of the show's drawings is read. This asks whether the two are
//    the same file, whatever it holds, so it also protects a drawing that has a mistake in it.
// 2. `check_before_planning`, once the drawings are found to be good. This looks at what the file
//    holds, which protects the drawings outside the show. It also finds a name that can't be saved
//    to, since the planning can take minutes and would be lost.
// 3. `save`, which looks at what the file holds again, since a drawing may have been put there
//    during the planning.
import cli
import io
import ./drawing_file

pub type Problem = would_replace_drawing(name: Text) | unwritable(reason: Text)

pub fn check_against_input(out: cli.File, input: cli.File) {
  claim if succeeds { io.is_same_file(input.path(), out.path()) returned false }

  is_same = io.is_same_file(input.path(), out.path()) catch e {
    fail Problem.unwritable(e.unquoted())
  }

  if is_same { fail Problem.would_replace_drawing(input.text()) }
}

pub fn check_before_planning(out: cli.File) {
  claim io.save_or_print never returned _

  check_holds_no_drawing(out)
  check_can_be_saved(out)
}

// Prints the picture if there's no file to save it in.
pub fn save(out: cli.File?, picture: Str) {
  // This looks for itself, and doesn't rely on an earlier check.
  claim before io.save_or_print(_, _) { out is none or drawing_file.is_readable_drawing called }

  if out is some(file) { check_holds_no_drawing(file) }
  io.save_or_print(out?.path(), add => add(picture)) catch e {
    fail Problem.unwritable(e.unquoted())
  }
}

fn check_holds_no_drawing(out: cli.File) {
  if drawing_file.is_readable_drawing(out.path()) { fail Problem.would_replace_drawing(out.text()) }
}

type Abandoned {}

// Fails for a folder, or a name in a folder that's missing.
fn check_can_be_saved(out: cli.File) {
  // A save that's begun and abandoned leaves nothing behind, and fails just as the real one would.
  // It isn't tried on a pipe, whose reader would take that for the end.
  {
    if io.stat(out.path())?.kind is none | some(:folder) {
      io.save_or_print(out.path(), _ => fail Abandoned {})
    }
  } catch e {
    if e is io.Error(error) { fail Problem.unwritable(error.unquoted()) }
  }
}
