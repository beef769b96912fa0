// These tests run the real main on a simulated machine.
import codec
import sha256
import server/scenarios { CommandResult, read_file, run_command, write_file }
import ./film { Film }
import ./helpers { example_shape, example_text, examples, show_of }
import ./planner

const readme: Str = embed "../README.md"

// The drawings that every test finds on its disk, beside the project's own in examples/.
const drawings: List<(Str, Str)> = [
  // One module
  ("dot.txt", "#\n"),
  ("next.txt", ".#\n"),
  ("distant.txt", "..#\n"),

  // Two modules
  ("flat.txt", "##\n"),
  ("up.txt", "#\n#\n"),
  ("pair.txt", ".##\n"),

  // Three modules
  ("bar.txt", "###\n"),
  ("hook.txt", "##\n.#\n"),
  ("corner.txt", "##\n#.\n"),
  ("tower.txt", "#\n#\n#\n"),
  ("middle.txt", ".###\n"),
  ("far.txt", "\n\n.....##\n......#\n"),
  ("split.txt", "##.#\n"),

  // Four modules
  ("block.txt", "##\n##\n"),
  ("four.txt", "####\n"),
  ("tall.txt", "#\n#\n#\n#\n"),
  ("stub.txt", "#\n##\n#\n"),

  // More
  ("long.txt", "#####\n"),
  ("tee.txt", "#\n###\n#\n"),
  ("cup.txt", "###\n###\n.#\n"),
  ("nine.txt", "###\n###\n###\n"),
]

pub fn with_tool(scene: fn()) {
  files = drawings.map(((name, text)) => (name, text.bytes))
  scenarios.run(main, autostart: false, files: files, () => {
    for (name, contents) in examples { write_file("examples/{name}", contents) }
    scene()
  })
}

pub fn summarized(lines: Str, exit_code: u8 = 0) -> CommandResult {
  CommandResult { exit_code, stderr: "{lines}\n" }
}

pub fn refusal(message: Str) -> CommandResult {
  CommandResult { exit_code: 2, stderr: "blockbot: {message}\n" }
}

test "the README's first example is completed, and its SVG replaces an older one" with scenarios {
  with_tool(() => {
    write_file("plan.svg", "older")
    expect run_command("examples/heart.txt examples/robot.txt -o plan.svg").exit_code == 0
    expect read_file("plan.svg") == svg.render(
      show_of([planner.make(example_shape("heart.txt"), example_shape("robot.txt"))]),
      none,
    )
  })
}

// The indented lines below a command in the README.
fn readme_output(arguments: Str) -> Text {
  below = readme.cut_text("out/blockbot {arguments}\n\n").1 else panic("the example is gone")
  lines = below.lines()
  end = lines.find_where(line => not line.is_empty() and not line.starts_with("    "))
    else panic("the example doesn't end")
  lines[..end - 1].map(line => "{line.trim_prefix("    ")}\n").join("")
}

test "the README's stuck example is what's printed, and what's animated" with scenarios {
  with_tool(() => {
    example = readme_output("examples/house.txt examples/spiral.txt --no-unwind -o out/stuck.svg")
    expect run_command("examples/house.txt examples/spiral.txt --no-unwind -o stuck.svg")
      == CommandResult { exit_code: 1, stderr: example }

    // frames.tests checks what `render` draws.
    stuck = show_of([
      planner.make(example_shape("house.txt"), example_shape("spiral.txt"), may_unwind: false),
    ])
    expect read_file("stuck.svg") == svg.render(stuck, none)
    expect run_command("examples/house.txt examples/spiral.txt --no-unwind")
      == CommandResult { exit_code: 1, stdout: svg.render(stuck, none), stderr: example }
  })
}

test "the README's show is what's printed, and it ends where it began" with scenarios {
  with_tool(() => {
    write_file("out/show.svg", "older")
    arguments =
      "examples/heart.txt examples/robot.txt examples/cottage.txt --place --loop -o out/show.svg"
    expect run_command(arguments) == CommandResult { stderr: readme_output(arguments) }
    modules = Film(read_file("out/show.svg") else panic("nothing was saved")).modules()
    expect modules.size == 74
      and modules.map(it => it.get("transform", 0.0) else "").sorted()
        == modules.map(it => it.get("transform") else "").sorted()
  })
}

// These are the SHA-256 sums of two films. Change them only after comparing the films in a browser.
test "two drawings alone give the same SVG as ever" with scenarios {
  (arguments, sum) = each(
    (
      "examples/heart.txt examples/robot.txt",
      "0b4606a9a43abe884b0e84db55da981ecfddcf0b071cef3e021eb33a6c166753",
    ),
    (
      "examples/house.txt examples/spiral.txt --no-unwind",
      "338b98ad2fe6fb23ae0fcb74dd5a744057fb58147b7189843aa4b9caccb84423",
    ),
  )

  with_tool(() => {
    expect codec.hex(sha256.sha256(run_command(arguments).stdout)) == sum
  })
}

test "the README's trimmed show is what's printed" with scenarios {
  with_tool(() => {
    write_file("out/trimmed.svg", "older")
    arguments = "examples/heart.txt examples/house.txt --trim --place -o out/trimmed.svg"
    expect run_command(arguments) == CommandResult { stderr: readme_output(arguments) }
  })
}
