// These tests run the real main on a simulated machine.
import codec
import sha256
import server/scenarios { CommandResult, read_file, run_command, write_file }
import ./film { Film }
import ./helpers { example_shape, example_text, examples, show_of }
import ./planner

const readme: Str = embed "../README.md"

// The drawings that every test finds on its disk, beside the project's own in examples/.
const drawings: List<(Str, Str)> = [
  // One module
  ("dot.txt", "#\n"),
  ("next.txt", ".#\n"),
  ("distant.txt", "..#\n"),

  // Two modules
  ("flat.txt", "##\n"),
  ("up.txt", "#\n#\n"),
  ("pair.txt", ".##\n"),

  // Three modules
  ("bar.txt", "###\n"),
  ("hook.txt", "##\n.#\n"),
  ("corner.txt", "##\n#.\n"),
  ("tower.txt", "#\n#\n#\n"),
  ("middle.txt", ".###\n"),
  ("far.txt", "\n\n.....##\n......#\n"),
  ("split.txt", "##.#\n"),

  // Four modules
  ("block.txt", "##\n##\n"),
  ("four.txt", "####\n"),
  ("tall.txt", "#\n#\n#\n#\n"),
  ("stub.txt", "#\n##\n#\n"),

  // More
  ("long.txt", "#####\n"),
  ("tee.txt", "#\n###\n#\n"),
  ("cup.txt", "###\n###\n.#\n"),
  ("nine.txt", "###\n###\n###\n"),
]

pub fn with_tool(scene: fn()) {
  files = drawings.map(((name, text)) => (name, text.bytes))
  scenarios.run(main, autostart: false, files: files, () => {
    for (name, contents) in examples { write_file("examples/{name}", contents) }
    scene()
  })
}

pub fn summarized(lines: Str, exit_code: u8 = 0) -> CommandResult {
  CommandResult { exit_code, stderr: "{lines}\n" }
}

pub fn refusal(message: Str) -> CommandResult {
  CommandResult { exit_code: 2, stderr: "blockbot: {message}\n" }
}

test "the README's first example is completed, and its SVG replaces an older one" with scenarios {
  with_tool(() => {
    write_file("plan.svg", "older")
    expect run_command("examples/heart.txt examples/robot.txt -o plan.svg").exit_code == 0
    expect read_file("plan.svg") == svg.render(
      show_of([planner.make(example_shape("heart.txt"), example_shape("robot.txt"))]),
      none,
    )
  })
}

test "--seconds sets the time between the opening and closing pauses" with scenarios {
  with_tool(() => {
    expect Film(run_command("bar.txt corner.txt --seconds 20").stdout).seconds() == 24.0
    expect run_command("bar.txt corner.txt --seconds 0").exit_code == 2
  })
}

test "a length that would swallow the pauses is refused" with scenarios {
  with_tool(() => {
    expect run_command("bar.txt corner.txt --seconds 100000").exit_code == 0
    expect run_command("bar.txt corner.txt --seconds {each(100_001, 10.pow(17), Int.max_value())}")
      == refusal("--seconds: has to be from 1 to 100000 (see --help)")
  })
}

type Zeros = Int where 0 <= it <= 16

// Any length up to a day has to be accepted.
test "every length that's accepted keeps its pauses" (digits: u8, zeros: Zeros) with scenarios {
  seconds = Int(digits) * 10.pow(zeros)
  with_tool(() => {
    outcome = run_command("bar.txt corner.txt --seconds {seconds}")
    if outcome.exit_code == 2 and not (1 <= seconds <= 86_400) { return }
    (film, end) = (Film(outcome.stdout), 1.0 + F64(seconds))
    for (moment, words) in [
      (0.99, "3 modules"),
      (1.01, "Trip 1 of 1"),
      (end - 0.01, "Trip 1 of 1"),
      (end + 0.01, "Complete: 2 moves in 1 trip"),
      (end + 2.99, "Complete: 2 moves in 1 trip"),
      (end + 3.01, "3 modules"),
    ] {
      expect film.caption_at(moment) == words
    }
  })
}

test "a plan that's stuck shows where, and exits with 1" with scenarios {
  with_tool(() => {
    outcome = run_command("dot.txt distant.txt")
    expect outcome.exit_code == 1
    expect outcome.stderr.contains("A lone module has nothing to move along.\n\no.+\n")
  })
}

test "the spiral gets stuck only with --no-unwind" with scenarios {
  with_tool(() => {
    expect run_command("examples/spiral.txt examples/house.txt").exit_code == 0
    outcome = run_command("examples/spiral.txt examples/house.txt --no-unwind")
    expect outcome.exit_code == 1 and outcome.stderr.starts_with("Stuck after ")
    expect outcome.stdout.contains(">Stuck after ")
  })
}

// The indented lines below a command in the README.
fn readme_output(arguments: Str) -> Text {
  below = readme.cut_text("out/blockbot {arguments}\n\n").1 else panic("the example is gone")
  lines = below.lines()
  end = lines.find_where(line => not line.is_empty() and not line.starts_with("    "))
    else panic("the example doesn't end")
  lines[..end - 1].map(line => "{line.trim_prefix("    ")}\n").join("")
}

test "the README's stuck example is what's printed, and what's animated" with scenarios {
  with_tool(() => {
    example = readme_output("examples/house.txt examples/spiral.txt --no-unwind -o out/stuck.svg")
    expect run_command("examples/house.txt examples/spiral.txt --no-unwind -o stuck.svg")
      == CommandResult { exit_code: 1, stderr: example }

    // frames.tests checks what `render` draws.
    stuck = show_of([
      planner.make(example_shape("house.txt"), example_shape("spiral.txt"), may_unwind: false),
    ])
    expect read_file("stuck.svg") == svg.render(stuck, none)
    expect run_command("examples/house.txt examples/spiral.txt --no-unwind")
      == CommandResult { exit_code: 1, stdout: svg.render(stuck, none), stderr: example }
  })
}

test "several targets are built in turn, and one may come twice" with scenarios {
  with_tool(() => {
    expect run_command("bar.txt hook.txt hook.txt tower.txt -o show.svg") == summarized("""
      Complete: 4 moves in 3 trips.
      Act 1, bar.txt to hook.txt: 1 move in 1 trip.
      Act 2, hook.txt to hook.txt: 0 moves in 0 trips.
      Act 3, hook.txt to tower.txt: 3 moves in 2 trips.
      """)

    film = Film(run_command("bar.txt hook.txt hook.txt tower.txt --seconds 1").stdout)
    expect [0.5, 1.01, 2.0, 4.0, 5.99, 6.01, 9.01].map(moment => film.caption_at(moment)) == [
      "3 modules",
      "Act 1 of 3, trip 1 of 1",
      "Act 1 of 3 done",
      "Act 2 of 3 done",
      "Act 3 of 3, trip 2 of 2",
      "Complete: 4 moves in 3 trips",
      "3 modules",
    ]
  })
}

test "--loop adds an act that goes back to the start" with scenarios {
  with_tool(() => {
    expect run_command("bar.txt hook.txt --loop -o show.svg") == summarized("""
      Complete: 2 moves in 2 trips.
      Act 1, bar.txt to hook.txt: 1 move in 1 trip.
      Act 2, hook.txt to bar.txt: 1 move in 1 trip.
      """)

    expect run_command("bar.txt hook.txt bar.txt").stdout == read_file("show.svg")
  })
}

test "a show that's stuck in its first act still has that act's line" with scenarios {
  with_tool(() => {
    expect run_command("dot.txt next.txt {each("dot.txt", "--loop")} -o show.svg") == summarized(
      """
        Stuck after 0 moves in 0 trips, with 1 square unfilled.
        Act 1, dot.txt to next.txt: stuck after 0 moves in 0 trips.
        A lone module has nothing to move along.

        o+

        # in place   o out of place   + unfilled
        """,
      exit_code: 1,
    )
  })
}

test "a show ends in the first act that's stuck, with that act's reason and map" with scenarios {
  with_tool(() => {
    (house, spiral) = ("examples/house.txt", "examples/spiral.txt")
    alone = run_command("{house} {spiral} --no-unwind").stderr
    expect run_command("{house} {house} {spiral} {house} --no-unwind -o show.svg") == summarized(
      """
        Stuck after 489 moves in 36 trips, with 3 squares unfilled.
        Act 1, {house} to {house}: 0 moves in 0 trips.
        Act 2, {house} to {spiral}: stuck after 489 moves in 36 trips.
        {alone.lines()[1..].join("\n")}
        """,
      exit_code: 1,
    )
  })
}

test "--place gives even one act a line, but leaves its captions plain" with scenarios {
  with_tool(() => {
    expect run_command("flat.txt up.txt --place -o show.svg") == summarized("""
      Complete: 1 move in 1 trip.
      Act 1, flat.txt to up.txt shifted by (0, -1): 1 move in 1 trip.
      """)

    expect Film(run_command("flat.txt up.txt --place").stdout).caption_at(1.01) == "Trip 1 of 1"
    expect run_command("flat.txt flat.txt --place").stderr.contains(" shifted by (0, 0): 0 moves")
  })
}

test "each target is placed by the one before, and the way back isn't placed" with scenarios {
  with_tool(() => {
    expect run_command("bar.txt tower.txt far.txt --place --loop -o show.svg") == summarized("""
      Complete: 4 moves in 4 trips.
      Act 1, bar.txt to tower.txt shifted by (1, -1): 2 moves in 2 trips.
      Act 2, tower.txt to far.txt shifted by (-5, -2): 1 move in 1 trip.
      Act 3, far.txt to bar.txt: 1 move in 1 trip.
      """)
  })
}

test "placing the robot by the heart saves most of the moves" with scenarios {
  with_tool(() => {
    expect run_command("examples/heart.txt examples/robot.txt").stderr
      .starts_with("Complete: 1,354 moves ")
    expect run_command("examples/heart.txt examples/robot.txt --place").stderr
      .starts_with("Complete: 206 moves ")
  })
}

test "the README's show is what's printed, and it ends where it began" with scenarios {
  with_tool(() => {
    write_file("out/show.svg", "older")
    arguments =
      "examples/heart.txt examples/robot.txt examples/cottage.txt --place --loop -o out/show.svg"
    expect run_command(arguments) == CommandResult { stderr: readme_output(arguments) }
    modules = Film(read_file("out/show.svg") else panic("nothing was saved")).modules()
    expect modules.size == 74
      and modules.map(it => it.get("transform", 0.0) else "").sorted()
        == modules.map(it => it.get("transform") else "").sorted()
  })
}

// These are the SHA-256 sums of two films. Change them only after comparing the films in a browser.
test "two drawings alone give the same SVG as ever" with scenarios {
  (arguments, sum) = each(
    (
      "examples/heart.txt examples/robot.txt",
      "0b4606a9a43abe884b0e84db55da981ecfddcf0b071cef3e021eb33a6c166753",
    ),
    (
      "examples/house.txt examples/spiral.txt --no-unwind",
      "338b98ad2fe6fb23ae0fcb74dd5a744057fb58147b7189843aa4b9caccb84423",
    ),
  )

  with_tool(() => {
    expect codec.hex(sha256.sha256(run_command(arguments).stdout)) == sum
  })
}

test "--trim takes the extra modules from the start or a target, and says so" with scenarios {
  (names, moves, loss) = each(
    ("four.txt tower.txt", "4 moves in 2 trips", "1 module from four.txt"),
    ("middle.txt long.txt", "0 moves in 0 trips", "2 modules from long.txt"),
    ("nine.txt cup.txt", "0 moves in 0 trips", "2 modules from nine.txt"),
    ("stub.txt tee.txt", "0 moves in 0 trips", "1 module from tee.txt"),
  )

  with_tool(() => {
    expect run_command("{names} --trim -o show.svg")
      == summarized("Complete: {moves}.\nTrimmed {loss}.")
  })
}

test "trimmed shapes are placed and looped, and a name that's given twice has one line"
    with scenarios {
  with_tool(() => {
    expect run_command("long.txt tall.txt bar.txt tall.txt --trim --place --loop -o show.svg")
      == summarized("""
        Complete: 8 moves in 8 trips.
        Act 1, long.txt to tall.txt shifted by (2, -1): 2 moves in 2 trips.
        Act 2, tall.txt to bar.txt shifted by (1, 0): 2 moves in 2 trips.
        Act 3, bar.txt to tall.txt shifted by (2, -1): 2 moves in 2 trips.
        Act 4, tall.txt to long.txt: 2 moves in 2 trips.
        Trimmed 2 modules from long.txt.
        Trimmed 1 module from tall.txt.
        """)

    expect run_command("long.txt bar.txt long.txt --trim").stderr.count("Trimmed") == 1
    expect read_file("long.txt") == "#####\n" and read_file("tall.txt") == "#\n#\n#\n#\n"
  })
}

test "a stuck show names what was trimmed before its reason, even if it's never reached"
    with scenarios {
  with_tool(() => {
    ending = "A lone module has nothing to move along.\n\no+\n\n"
      + "# in place   o out of place   + unfilled"
    expect run_command("dot.txt pair.txt --trim -o show.svg") == summarized(
      """
        Stuck after 0 moves in 0 trips, with 1 square unfilled.
        Trimmed 1 module from pair.txt.
        {ending}
        """,
      exit_code: 1,
    )

    expect run_command("dot.txt next.txt bar.txt --trim -o show.svg") == summarized(
      """
        Stuck after 0 moves in 0 trips, with 1 square unfilled.
        Act 1, dot.txt to next.txt: stuck after 0 moves in 0 trips.
        Trimmed 2 modules from bar.txt.
        {ending}
        """,
      exit_code: 1,
    )
  })
}

test "drawings are checked as they're drawn, and only --trim lets sizes differ" with scenarios {
  with_tool(() => {
    expect run_command("four.txt tower.txt")
      == refusal("the start has 4 modules, but the target has 3")
    write_file("empty.txt", "...\n")
    expect run_command("bar.txt empty.txt --trim")
      == refusal("empty.txt: there are no modules. Draw each one as #")
    write_file("stray.txt", "###..#\n")
    expect run_command("bar.txt stray.txt --trim") == refusal(
      "stray.txt: the module at line 1, column 6 isn't joined edge to edge with the one at line 1, column 1"
    )
  })
}

test "--trim changes nothing if the sizes agree" with scenarios {
  with_tool(() => {
    arguments = each("bar.txt hook.txt", "bar.txt far.txt --place --loop", "dot.txt next.txt")
    expect run_command("{arguments} --trim") == run_command(arguments)
  })
}

test "the film is that of drawings that were erased by hand, and left in one piece" with scenarios {
  with_tool(() => {
    options = each("", " --loop", " --place --loop")
    write_file("arch", "#####\n#...#\n##.##\n")
    write_file("ring", "####\n#..#\n####\n")
    write_file("nine", "###\n###\n###\n")
    outcome = run_command("arch nine ring --trim{options}")

    write_file("arch", "#####\n#...#\n##\n")
    write_file("ring", "####\n#..#\n###\n")
    by_hand = run_command("arch nine ring{options}")
    expect outcome == CommandResult {
      stdout: by_hand.stdout,
      stderr: by_hand.stderr + "Trimmed 2 modules from arch.\nTrimmed 1 module from ring.\n",
    }
  })
}

test "the help lists --trim" with scenarios {
  with_tool(() => { expect run_command("--help").stdout.contains("\n  --trim ") })
}

test "the README's trimmed show is what's printed" with scenarios {
  with_tool(() => {
    write_file("out/trimmed.svg", "older")
    arguments = "examples/heart.txt examples/house.txt --trim --place -o out/trimmed.svg"
    expect run_command(arguments) == CommandResult { stderr: readme_output(arguments) }
  })
}

// Planning the other eight places takes far longer than a test is given.
test "--place finds at once that a branching drawing needn't move" with scenarios {
  with_tool(() => {
    tree = example_text("tree.txt")
    write_file("moved.txt", "\n\n" + tree.lines().map(line => "...{line}\n").join(""))
    expect run_command("examples/tree.txt moved.txt --place -o show.svg") == summarized("""
      Complete: 0 moves in 0 trips.
      Act 1, examples/tree.txt to moved.txt shifted by (-3, -2): 0 moves in 0 trips.
      """)
  })
}

test "a swing and a slide are found in a branching shape" with scenarios {
  with_tool(() => {
    write_file("start", "....#.##\n....#.#\n.#.#####\n###..#.####\n..#####.#\n....#.#\n......##\n")
    write_file("end", "....#.##\n....#.#\n.#..####\n###.#.#####\n..#####.#\n....#.#\n......##\n")
    expect run_command("start end{each("", " --no-unwind")} -o show.svg")
      == summarized("Complete: 2 moves in 2 trips.")
    expect run_command("start end --place --no-unwind").stderr.contains("(0, 0): 2 moves in 2 ")
  })
}

test "each act that two moves can do takes two" with scenarios {
  with_tool(() => {
    write_file("left.txt", ".#\n##\n.#\n")
    write_file("right.txt", ".#\n.##\n.#\n")
    expect run_command("left.txt right.txt --loop -o show.svg") == summarized("""
      Complete: 4 moves in 4 trips.
      Act 1, left.txt to right.txt: 2 moves in 2 trips.
      Act 2, right.txt to left.txt: 2 moves in 2 trips.
      """)
  })
}
