// The examples in README.md run as they're shown.
import server/scenarios { CommandResult, read_file, run_command, write_file }
import ../film { Film }
import ../helpers { example_shape, example_text, show_of }
import ../main { with_tool }
import ../planner
import ../svg

const readme: Str = embed "../../README.md"

// The next indented block of the README after these words, without its indent.
fn block_after(words: Str) -> Text {
  below = readme.cut_text(words).1 else panic("the README doesn't say {words}")
  lines = (below.cut_text("\n\n    ").1 else panic("the example is gone")).lines()
  end = lines[1..].find_where(line => not line.is_empty() and not line.starts_with("    "))
    else panic("the example doesn't end")
  lines[..end].map(line => "{line.trim_prefix("    ")}\n").join("")
}

// Runs one of the README's commands, which has to print what's shown there and replace an older
// film. Returns the new film.
fn run_example(arguments: Str, out: Str, exit_code: u8 = 0) -> Text {
  write_file(out, "older")
  expect run_command("{arguments} -o {out}")
    == CommandResult { exit_code, stderr: block_after("out/blockbot {arguments} -o {out}\n") }
  read_file(out) else panic("nothing was saved")
}

test "the README's drawing is the heart in examples/" {
  expect block_after("in examples/heart.txt:").trim() == example_text("heart.txt").trim()
}

// frames.tests checks what `render` draws.
test "the README's first example is what's printed, and what's animated" with scenarios {
  with_tool(() => {
    plan = planner.make(example_shape("heart.txt"), example_shape("robot.txt"))
    expect run_example("examples/heart.txt examples/robot.txt", "out/heart.svg")
      == svg.render(show_of([plan]), none)
  })
}

test "the README's show is what's printed, and it ends where it began" with scenarios {
  with_tool(() => {
    arguments = "examples/heart.txt examples/robot.txt examples/cottage.txt --place --loop"
    modules = Film(run_example(arguments, "out/show.svg")).modules()
    expect modules.size == 74
      and modules.map(it => it.get("transform", 0.0) else "").sorted()
        == modules.map(it => it.get("transform") else "").sorted()
  })
}

test "the README's trimmed show is what's printed" with scenarios {
  with_tool(() => {
    _ = run_example("examples/heart.txt examples/house.txt --trim --place", "out/trimmed.svg")
  })
}

test "the README's stuck example is what's printed, and what's animated" with scenarios {
  with_tool(() => {
    arguments = "examples/house.txt examples/spiral.txt --no-unwind"
    plan = planner.make(example_shape("house.txt"), example_shape("spiral.txt"), may_unwind: false)
    picture = svg.render(show_of([plan]), none)
    expect run_example(arguments, "out/stuck.svg", exit_code: 1) == picture
    expect run_command(arguments)
      == CommandResult { exit_code: 1, stdout: picture, stderr: block_after("-o out/stuck.svg\n") }
  })
}
