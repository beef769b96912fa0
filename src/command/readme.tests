// The examples in README.md run as they're shown.
import server/scenarios { CommandResult, read_file, run_command, write_file }
import ../film { Film }
import ../helpers { example_shape, show_of }
import ../main { with_tool }
import ../planner
import ../svg

const readme: Str = embed "../../README.md"

// The indented lines below a command in the README.
fn readme_output(arguments: Str) -> Text {
  below = readme.cut_text("out/blockbot {arguments}\n\n").1 else panic("the example is gone")
  lines = below.lines()
  end = lines.find_where(line => not line.is_empty() and not line.starts_with("    "))
    else panic("the example doesn't end")
  lines[..end - 1].map(line => "{line.trim_prefix("    ")}\n").join("")
}

test "the README's first example is completed, and its SVG replaces an older one" with scenarios {
  with_tool(() => {
    write_file("plan.svg", "older")
    expect run_command("examples/heart.txt examples/robot.txt -o plan.svg").exit_code == 0
    expect read_file("plan.svg") == svg.render(
      show_of([planner.make(example_shape("heart.txt"), example_shape("robot.txt"))]),
      none,
    )
  })
}

test "the README's show is what's printed, and it ends where it began" with scenarios {
  with_tool(() => {
    write_file("out/show.svg", "older")
    arguments =
      "examples/heart.txt examples/robot.txt examples/cottage.txt --place --loop -o out/show.svg"
    expect run_command(arguments) == CommandResult { stderr: readme_output(arguments) }
    modules = Film(read_file("out/show.svg") else panic("nothing was saved")).modules()
    expect modules.size == 74
      and modules.map(it => it.get("transform", 0.0) else "").sorted()
        == modules.map(it => it.get("transform") else "").sorted()
  })
}

test "the README's trimmed show is what's printed" with scenarios {
  with_tool(() => {
    write_file("out/trimmed.svg", "older")
    arguments = "examples/heart.txt examples/house.txt --trim --place -o out/trimmed.svg"
    expect run_command(arguments) == CommandResult { stderr: readme_output(arguments) }
  })
}

test "the README's stuck example is what's printed, and what's animated" with scenarios {
  with_tool(() => {
    example = readme_output("examples/house.txt examples/spiral.txt --no-unwind -o out/stuck.svg")
    expect run_command("examples/house.txt examples/spiral.txt --no-unwind -o stuck.svg")
      == CommandResult { exit_code: 1, stderr: example }

    // frames.tests checks what `render` draws.
    stuck = show_of([
      planner.make(example_shape("house.txt"), example_shape("spiral.txt"), may_unwind: false),
    ])
    expect read_file("stuck.svg") == svg.render(stuck, none)
    expect run_command("examples/house.txt examples/spiral.txt --no-unwind")
      == CommandResult { exit_code: 1, stdout: svg.render(stuck, none), stderr: example }
  })
}
