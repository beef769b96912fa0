// These tests run the real main on a simulated machine.
import codec
import file_details
import sha256
import server/scenarios { CommandResult, read_file, read_file_bytes, run_command, write_file }
import ./helpers { example_shape, example_text, examples, show_of }
import ./planner
import ./viewer

const readme: Str = embed "../README.md"

// The drawings that every test finds on its disk, beside the project's own in examples/.
const drawings: List<(Str, Str)> = [
  // One module
  ("dot.txt", "#\n"),
  ("next.txt", ".#\n"),
  ("distant.txt", "..#\n"),

  // Two modules
  ("flat.txt", "##\n"),
  ("up.txt", "#\n#\n"),
  ("pair.txt", ".##\n"),

  // Three modules
  ("bar.txt", "###\n"),
  ("hook.txt", "##\n.#\n"),
  ("corner.txt", "##\n#.\n"),
  ("tower.txt", "#\n#\n#\n"),
  ("middle.txt", ".###\n"),
  ("far.txt", "\n\n.....##\n......#\n"),
  ("split.txt", "##.#\n"),

  // Four modules
  ("block.txt", "##\n##\n"),
  ("four.txt", "####\n"),
  ("tall.txt", "#\n#\n#\n#\n"),
  ("stub.txt", "#\n##\n#\n"),

  // More
  ("long.txt", "#####\n"),
  ("tee.txt", "#\n###\n#\n"),
  ("cup.txt", "###\n###\n.#\n"),
  ("nine.txt", "###\n###\n###\n"),
]

fn with_tool(scene: fn()) {
  files = drawings.map(((name, text)) => (name, text.bytes))
  scenarios.run(main, autostart: false, files: files, () => {
    for (name, contents) in examples { write_file("examples/{name}", contents) }
    scene()
  })
}

fn summarized(lines: Str, exit_code: u8 = 0) -> CommandResult {
  CommandResult { exit_code, stderr: "{lines}\n" }
}

fn refusal(message: Str) -> CommandResult {
  CommandResult { exit_code: 2, stderr: "blockbot: {message}\n" }
}

test "a complete plan is printed or saved, and exits with 0" with scenarios {
  with_tool(() => {
    summary = "Complete: 2 moves in 1 trip.\n"
    expect run_command("bar.txt corner.txt -o plan.svg") == CommandResult { stderr: summary }
    saved = read_file("plan.svg") else panic("nothing was saved")
    expect saved.starts_with("<svg ") and saved.ends_with("</svg>\n")
    expect run_command("bar.txt corner.txt") == CommandResult { stdout: saved, stderr: summary }
  })
}

test "the README's first example is completed, and its SVG replaces an older one" with scenarios {
  with_tool(() => {
    write_file("plan.svg", "older")
    expect run_command("examples/heart.txt examples/robot.txt -o plan.svg").exit_code == 0
    expect read_file("plan.svg") == svg.render(
      show_of([planner.make(example_shape("heart.txt"), example_shape("robot.txt"))]),
      none,
    )
  })
}

test "--seconds sets the time between the opening and closing pauses" with scenarios {
  with_tool(() => {
    expect run_command("bar.txt corner.txt --seconds 20").stdout.contains("dur='24.000s'")
    expect run_command("bar.txt corner.txt --seconds 0").exit_code == 2
  })
}

test "a length that would swallow the pauses is refused" with scenarios {
  with_tool(() => {
    expect run_command("bar.txt corner.txt --seconds 100000").exit_code == 0
    expect run_command("bar.txt corner.txt --seconds {each(100_001, 10.pow(17), Int.max_value())}")
      == refusal("--seconds: has to be from 1 to 100000 (see --help)")
  })
}

fn caption_at(picture: Str, moment: F64) -> Text {
  var words = ""
  header = viewer.read(picture).children.filter(it => it.name == "g")[1]
  header.each_shown(moment, caption => words.add(caption.words))
  words
}

type Zeros = Int where 0 <= it <= 16

// Any length up to a day has to be accepted.
test "every length that's accepted keeps its pauses" (digits: u8, zeros: Zeros) with scenarios {
  seconds = Int(digits) * 10.pow(zeros)
  with_tool(() => {
    outcome = run_command("bar.txt corner.txt --seconds {seconds}")
    if outcome.exit_code == 2 and not (1 <= seconds <= 86_400) { return }
    end = 1.0 + F64(seconds)
    for (moment, words) in [
      (0.99, "3 modules"),
      (1.01, "Trip 1 of 1"),
      (end - 0.01, "Trip 1 of 1"),
      (end + 0.01, "Complete: 2 moves in 1 trip"),
      (end + 2.99, "Complete: 2 moves in 1 trip"),
      (end + 3.01, "3 modules"),
    ] {
      expect caption_at(outcome.stdout, moment) == words
    }
  })
}

test "a drawing is never replaced by the SVG" with scenarios {
  with_tool(() => {
    expect run_command("bar.txt corner.txt -o ./corner.txt")
      == refusal("the SVG would replace the drawing corner.txt")
    expect read_file("corner.txt") == "##\n#.\n"
    expect run_command("bar.txt corner.txt -o ./bar.txt")
      == refusal("the SVG would replace the drawing bar.txt")
    expect read_file("bar.txt") == "###\n"
  })
}

test "an SVG that can't be saved exits with 3" with scenarios {
  with_tool(() => {
    expect run_command("bar.txt corner.txt -o missing/plan.svg").exit_code == 3

    // Even a stuck plan doesn't exit with 1, or print its summary.
    expect run_command("dot.txt distant.txt -o missing/plan.svg") == CommandResult {
      exit_code: 3,
      stderr: "blockbot: couldn't write the SVG: missing/plan.svg: no such file or folder\n",
    }
  })
}

test "a kill, a power cut or a failing disk leaves the old SVG or the whole new one"
    with scenarios {
  with_tool(() => {
    write_file("plan.svg", "older")
    scenarios.check_all_or_nothing("bar.txt corner.txt -o {each("plan.svg", "new.svg")}")
  })
}

test "a plan that's stuck shows where, and exits with 1" with scenarios {
  with_tool(() => {
    outcome = run_command("dot.txt distant.txt")
    expect outcome.exit_code == 1
    expect outcome.stderr.contains("A lone module has nothing to move along.\n\no.+\n")
  })
}

test "the spiral gets stuck only with --no-unwind" with scenarios {
  with_tool(() => {
    expect run_command("examples/spiral.txt examples/house.txt").exit_code == 0
    outcome = run_command("examples/spiral.txt examples/house.txt --no-unwind")
    expect outcome.exit_code == 1 and outcome.stderr.starts_with("Stuck after ")
    expect outcome.stdout.contains(">Stuck after ")
  })
}

// The indented lines below a command in the README.
fn readme_output(arguments: Str) -> Text {
  below = readme.cut_text("out/blockbot {arguments}\n\n").1 else panic("the example is gone")
  lines = below.lines()
  end = lines.find_where(line => not line.is_empty() and not line.starts_with("    "))
    else panic("the example doesn't end")
  lines[..end - 1].map(line => "{line.trim_prefix("    ")}\n").join("")
}

test "the README's stuck example is what's printed, and what's animated" with scenarios {
  with_tool(() => {
    example = readme_output("examples/house.txt examples/spiral.txt --no-unwind -o out/stuck.svg")
    expect run_command("examples/house.txt examples/spiral.txt --no-unwind -o stuck.svg")
      == CommandResult { exit_code: 1, stderr: example }

    // frames.tests checks what `render` draws.
    stuck = show_of([
      planner.make(example_shape("house.txt"), example_shape("spiral.txt"), may_unwind: false),
    ])
    expect read_file("stuck.svg") == svg.render(stuck, none)
    expect run_command("examples/house.txt examples/spiral.txt --no-unwind")
      == CommandResult { exit_code: 1, stdout: svg.render(stuck, none), stderr: example }
  })
}

test "bad input is explained" with scenarios {
  with_tool(() => {
    expect run_command("bar.txt missing") == refusal("missing: no such file or folder")
    expect run_command("dot.txt bar.txt") == refusal("the start has 1 module, but the target has 3")
    expect run_command("split.txt bar.txt") == refusal(
      "split.txt: the module at line 1, column 4 isn't joined edge to edge with the one at line 1, column 1"
    )
    expect run_command("bar.txt dot.txt")
      == refusal("the start has 3 modules, but the target has 1")
    write_file("blank", "..\n")
    expect run_command("bar.txt blank")
      == refusal("blank: there are no modules. Draw each one as #")
    write_file("tabbed", "#\n##\t\n")
    expect run_command("tabbed bar.txt")
      == refusal("tabbed: line 2, column 3: use # for a module, and . or a space for a gap")
    expect run_command("bar.txt").exit_code == 2
  })
}

test "several targets are built in turn, and one may come twice" with scenarios {
  with_tool(() => {
    expect run_command("bar.txt hook.txt hook.txt tower.txt -o show.svg") == summarized("""
      Complete: 4 moves in 3 trips.
      Act 1, bar.txt to hook.txt: 1 move in 1 trip.
      Act 2, hook.txt to hook.txt: 0 moves in 0 trips.
      Act 3, hook.txt to tower.txt: 3 moves in 2 trips.
      """)

    picture = run_command("bar.txt hook.txt hook.txt tower.txt --seconds 1").stdout
    expect [0.5, 1.01, 2.0, 4.0, 5.99, 6.01, 9.01].map(moment => caption_at(picture, moment)) == [
      "3 modules",
      "Act 1 of 3, trip 1 of 1",
      "Act 1 of 3 done",
      "Act 2 of 3 done",
      "Act 3 of 3, trip 2 of 2",
      "Complete: 4 moves in 3 trips",
      "3 modules",
    ]
  })
}

test "--loop adds an act that goes back to the start" with scenarios {
  with_tool(() => {
    expect run_command("bar.txt hook.txt --loop -o show.svg") == summarized("""
      Complete: 2 moves in 2 trips.
      Act 1, bar.txt to hook.txt: 1 move in 1 trip.
      Act 2, hook.txt to bar.txt: 1 move in 1 trip.
      """)

    expect run_command("bar.txt hook.txt bar.txt").stdout == read_file("show.svg")
  })
}

test "a show that's stuck in its first act still has that act's line" with scenarios {
  with_tool(() => {
    expect run_command("dot.txt next.txt {each("dot.txt", "--loop")} -o show.svg") == summarized(
      """
        Stuck after 0 moves in 0 trips, with 1 square unfilled.
        Act 1, dot.txt to next.txt: stuck after 0 moves in 0 trips.
        A lone module has nothing to move along.

        o+

        # in place   o out of place   + unfilled
        """,
      exit_code: 1,
    )
  })
}

test "a show ends in the first act that's stuck, with that act's reason and map" with scenarios {
  with_tool(() => {
    (house, spiral) = ("examples/house.txt", "examples/spiral.txt")
    alone = run_command("{house} {spiral} --no-unwind").stderr
    expect run_command("{house} {house} {spiral} {house} --no-unwind -o show.svg") == summarized(
      """
        Stuck after 489 moves in 36 trips, with 3 squares unfilled.
        Act 1, {house} to {house}: 0 moves in 0 trips.
        Act 2, {house} to {spiral}: stuck after 489 moves in 36 trips.
        {alone.lines()[1..].join("\n")}
        """,
      exit_code: 1,
    )
  })
}

test "of three drawings or more, the first whose size differs is named" with scenarios {
  with_tool(() => {
    expect run_command("bar.txt hook.txt block.txt")
      == refusal("block.txt has 4 modules, but the start has 3")
    expect run_command("bar.txt dot.txt block.txt")
      == refusal("dot.txt has 1 module, but the start has 3")
    expect run_command("bar.txt block.txt --loop")
      == refusal("the start has 3 modules, but the target has 4")
  })
}

test "a drawing is checked even if the show would be stuck before it" with scenarios {
  with_tool(() => {
    expect run_command("dot.txt next.txt bar.txt")
      == refusal("bar.txt has 3 modules, but the start has 1")
    expect run_command("dot.txt next.txt missing") == refusal("missing: no such file or folder")
  })
}

test "the SVG replaces none of a show's drawings" with scenarios {
  with_tool(() => {
    name = each("bar.txt", "hook.txt", "tower.txt")
    before = read_file(name)
    expect run_command("bar.txt hook.txt tower.txt -o {name}")
      == refusal("the SVG would replace the drawing {name}")
    expect read_file(name) == before
  })
}

test "an -o that's one of the show's drawings is refused as it's read, under the show's name"
    with scenarios {
  with_tool(() => {
    expect run_command("bar.txt hook.txt{each("", " missing", " block.txt")} -o ./hook.txt")
      == refusal("the SVG would replace the drawing hook.txt")
  })
}

test "--place gives even one act a line, but leaves its captions plain" with scenarios {
  with_tool(() => {
    expect run_command("flat.txt up.txt --place -o show.svg") == summarized("""
      Complete: 1 move in 1 trip.
      Act 1, flat.txt to up.txt shifted by (0, -1): 1 move in 1 trip.
      """)

    expect caption_at(run_command("flat.txt up.txt --place").stdout, 1.01) == "Trip 1 of 1"
    expect run_command("flat.txt flat.txt --place").stderr.contains(" shifted by (0, 0): 0 moves")
  })
}

test "each target is placed by the one before, and the way back isn't placed" with scenarios {
  with_tool(() => {
    expect run_command("bar.txt tower.txt far.txt --place --loop -o show.svg") == summarized("""
      Complete: 4 moves in 4 trips.
      Act 1, bar.txt to tower.txt shifted by (1, -1): 2 moves in 2 trips.
      Act 2, tower.txt to far.txt shifted by (-5, -2): 1 move in 1 trip.
      Act 3, far.txt to bar.txt: 1 move in 1 trip.
      """)
  })
}

test "placing the robot by the heart saves most of the moves" with scenarios {
  with_tool(() => {
    expect run_command("examples/heart.txt examples/robot.txt").stderr
      .starts_with("Complete: 1,354 moves ")
    expect run_command("examples/heart.txt examples/robot.txt --place").stderr
      .starts_with("Complete: 206 moves ")
  })
}

test "the README's show is what's printed, and it ends where it began" with scenarios {
  with_tool(() => {
    write_file("out/show.svg", "older")
    arguments =
      "examples/heart.txt examples/robot.txt examples/cottage.txt --place --loop -o out/show.svg"
    expect run_command(arguments) == CommandResult { stderr: readme_output(arguments) }
    page = viewer.read(read_file("out/show.svg") else panic("nothing was saved"))
    stage = page.children.filter(it => it.name == "g")[0]
    modules = stage.children.filter(it => it.get("href") == "#blockbot-module")
    expect modules.size == 74
      and modules.map(it => it.get("transform", 0.0) else "").sorted()
        == modules.map(it => it.get("transform") else "").sorted()
  })
}

// These are the SHA-256 sums of two films. Change them only after comparing the films in a browser.
test "two drawings alone give the same SVG as ever" with scenarios {
  (arguments, sum) = each(
    (
      "examples/heart.txt examples/robot.txt",
      "0b4606a9a43abe884b0e84db55da981ecfddcf0b071cef3e021eb33a6c166753",
    ),
    (
      "examples/house.txt examples/spiral.txt --no-unwind",
      "338b98ad2fe6fb23ae0fcb74dd5a744057fb58147b7189843aa4b9caccb84423",
    ),
  )

  with_tool(() => {
    expect codec.hex(sha256.sha256(run_command(arguments).stdout)) == sum
  })
}

test "--trim takes the extra modules from the start or a target, and says so" with scenarios {
  (names, moves, loss) = each(
    ("four.txt tower.txt", "4 moves in 2 trips", "1 module from four.txt"),
    ("middle.txt long.txt", "0 moves in 0 trips", "2 modules from long.txt"),
    ("nine.txt cup.txt", "0 moves in 0 trips", "2 modules from nine.txt"),
    ("stub.txt tee.txt", "0 moves in 0 trips", "1 module from tee.txt"),
  )

  with_tool(() => {
    expect run_command("{names} --trim -o show.svg")
      == summarized("Complete: {moves}.\nTrimmed {loss}.")
  })
}

test "trimmed shapes are placed and looped, and a name that's given twice has one line"
    with scenarios {
  with_tool(() => {
    expect run_command("long.txt tall.txt bar.txt tall.txt --trim --place --loop -o show.svg")
      == summarized("""
        Complete: 8 moves in 8 trips.
        Act 1, long.txt to tall.txt shifted by (2, -1): 2 moves in 2 trips.
        Act 2, tall.txt to bar.txt shifted by (1, 0): 2 moves in 2 trips.
        Act 3, bar.txt to tall.txt shifted by (2, -1): 2 moves in 2 trips.
        Act 4, tall.txt to long.txt: 2 moves in 2 trips.
        Trimmed 2 modules from long.txt.
        Trimmed 1 module from tall.txt.
        """)

    expect run_command("long.txt bar.txt long.txt --trim").stderr.count("Trimmed") == 1
    expect read_file("long.txt") == "#####\n" and read_file("tall.txt") == "#\n#\n#\n#\n"
  })
}

test "a stuck show names what was trimmed before its reason, even if it's never reached"
    with scenarios {
  with_tool(() => {
    ending = "A lone module has nothing to move along.\n\no+\n\n"
      + "# in place   o out of place   + unfilled"
    expect run_command("dot.txt pair.txt --trim -o show.svg") == summarized(
      """
        Stuck after 0 moves in 0 trips, with 1 square unfilled.
        Trimmed 1 module from pair.txt.
        {ending}
        """,
      exit_code: 1,
    )

    expect run_command("dot.txt next.txt bar.txt --trim -o show.svg") == summarized(
      """
        Stuck after 0 moves in 0 trips, with 1 square unfilled.
        Act 1, dot.txt to next.txt: stuck after 0 moves in 0 trips.
        Trimmed 2 modules from bar.txt.
        {ending}
        """,
      exit_code: 1,
    )
  })
}

test "drawings are checked as they're drawn, and only --trim lets sizes differ" with scenarios {
  with_tool(() => {
    expect run_command("four.txt tower.txt")
      == refusal("the start has 4 modules, but the target has 3")
    write_file("empty.txt", "...\n")
    expect run_command("bar.txt empty.txt --trim")
      == refusal("empty.txt: there are no modules. Draw each one as #")
    write_file("stray.txt", "###..#\n")
    expect run_command("bar.txt stray.txt --trim") == refusal(
      "stray.txt: the module at line 1, column 6 isn't joined edge to edge with the one at line 1, column 1"
    )
  })
}

test "--trim changes nothing if the sizes agree" with scenarios {
  with_tool(() => {
    arguments = each("bar.txt hook.txt", "bar.txt far.txt --place --loop", "dot.txt next.txt")
    expect run_command("{arguments} --trim") == run_command(arguments)
  })
}

test "the film is that of drawings that were erased by hand, and left in one piece" with scenarios {
  with_tool(() => {
    options = each("", " --loop", " --place --loop")
    write_file("arch", "#####\n#...#\n##.##\n")
    write_file("ring", "####\n#..#\n####\n")
    write_file("nine", "###\n###\n###\n")
    outcome = run_command("arch nine ring --trim{options}")

    write_file("arch", "#####\n#...#\n##\n")
    write_file("ring", "####\n#..#\n###\n")
    by_hand = run_command("arch nine ring{options}")
    expect outcome == CommandResult {
      stdout: by_hand.stdout,
      stderr: by_hand.stderr + "Trimmed 2 modules from arch.\nTrimmed 1 module from ring.\n",
    }
  })
}

test "the help lists --trim" with scenarios {
  with_tool(() => { expect run_command("--help").stdout.contains("\n  --trim ") })
}

test "the README's trimmed show is what's printed" with scenarios {
  with_tool(() => {
    write_file("out/trimmed.svg", "older")
    arguments = "examples/heart.txt examples/house.txt --trim --place -o out/trimmed.svg"
    expect run_command(arguments) == CommandResult { stderr: readme_output(arguments) }
  })
}

test "a drawing that isn't in the show isn't replaced either" with scenarios {
  (name, contents) = each(("tower.txt", "#\n#\n#\n"), ("./draft", "\u{feff}##. #\r\n\r\n.#\r\n"))
  with_tool(() => {
    write_file(name, contents)
    expect run_command("-o {name} bar.txt hook.txt")
      == refusal("the SVG would replace the drawing {name}")
    expect read_file(name) == contents
  })
}

test "an older SVG is replaced, though it has a #" with scenarios {
  with_tool(() => {
    write_file("old.svg", "<svg xmlns='http://www.w3.org/2000/svg'><rect fill='#111827'/></svg>\n")
    expect run_command("hook.txt tower.txt -o old.svg")
      == summarized("Complete: 3 moves in 2 trips.")
    expect read_file("old.svg") == run_command("hook.txt tower.txt").stdout
  })
}

type Piece = module | dot | space | line_end | windows_line_end
type Stray = letter | tab | nul | lone_return | late_mark | accent | not_utf8 | part_of_mark

// How far into the file the pieces begin. Files are read in chunks of about these sizes.
type Margin = nothing | page | many_pages

// How many byte-order marks come first. The longer runs have one that's split between two chunks.
table Marks  | count: Int {
  zero       | 0
  one        | 1
  two        | 2
  three      | 3
  page       | 1366
  many_pages | 50_000
}

fn Marks.bytes(self) -> List<u8> { "\u{feff}".repeat(@count).into_bytes() }

fn Piece.bytes(self) -> [u8] { ["#", ".", " ", "\n", "\r\n"][Int(self)].bytes }

fn Stray.bytes(self) -> List<u8> {
  match self {
    :not_utf8 => [0xff]
    :part_of_mark => [0xef, 0xbb]
    else => copy ["x", "\t", "\u{0}", "\r.", ".\u{feff}", "é"][Int(self)].bytes
  }
}

// A file's contents, which have at most one flaw.
type Sketch { before: List<Piece>, stray: Stray?, after: List<Piece> }

fn Sketch.bytes(self) -> List<u8> {
  var contents = List<u8>()
  for piece in @before { contents.extend(piece.bytes()) }
  if @stray is some(it) { contents.extend(it.bytes()) }
  for piece in @after { contents.extend(piece.bytes()) }
  contents
}

test "a file is kept if it's a drawing, and replaced if it isn't" (
  marks: Marks,
  margin: Margin,
  sketch: Sketch,
) with scenarios {
  var contents = marks.bytes()
  contents.grow_by([0, 4090, 131_066][Int(margin)], '.')
  contents.extend(sketch.bytes())

  with_tool(() => {
    write_file("file", contents)
    outcome = run_command("bar.txt corner.txt -o file")
    if sketch.stray is none and contents.has('#') {
      expect outcome == refusal("the SVG would replace the drawing file")
      expect read_file_bytes("file") == contents
    } else {
      expect outcome == summarized("Complete: 2 moves in 1 trip.")
      expect read_file("file") == run_command("bar.txt corner.txt").stdout
    }
  })
}

test "byte-order marks at the start of a file change no answer" (marks: Marks, sketch: Sketch)
    with scenarios {
  with_tool(() => {
    for arguments in [
      "file bar.txt --trim",
      "corner.txt file",
      "bar.txt file -o file",
      "bar.txt corner.txt -o file",
    ] {
      write_file("file", sketch.bytes())
      plain = run_command(arguments)
      write_file("file", marks.bytes() + sketch.bytes())
      expect run_command(arguments) == plain
    }
  })
}

test "a drawing that can't be read is replaced" with scenarios {
  with_tool(() => {
    scenarios.main_host().edit_disk(disk => {
      with Fs, Disk, FileInfo, FileControl = edit disk { file_details.chmod("tower.txt", 0o200) }
    })

    expect run_command("bar.txt hook.txt -o tower.txt").exit_code == 0
    expect read_file("tower.txt") == run_command("bar.txt hook.txt").stdout
  })
}

test "what's wrong with the show's drawings is said before what's wrong with -o" with scenarios {
  with_tool(() => {
    arguments = each("bar.txt block.txt", "bar.txt hook.txt block.txt", "bar.txt missing")
    expect run_command("{arguments} -o {each("tower.txt", "nodir/x.svg", ".")}")
      == run_command(arguments)
  })
}

// Placing the bush by the tree takes far longer than a test is given.
test "a missing folder is reported before the planning" with scenarios {
  with_tool(() => {
    expect run_command("examples/tree.txt examples/bush.txt --place -o nodir/x.svg")
      == CommandResult {
        exit_code: 3,
        stderr: "blockbot: couldn't write the SVG: nodir/x.svg: no such file or folder\n",
      }
  })
}

// Each -o that names a folder or lies in a missing one, with what a save says of it.
fn each_hopeless_output() -> (Str, Str) {
  each(
    ("nodir/x.svg", "nodir/x.svg: no such file or folder"),
    ("folder/nodir/deeper/x.svg", "folder/nodir/deeper/x.svg: no such file or folder"),
    ("nodir/../x.svg", "nodir/../x.svg: no such file or folder"),
    ("broken/x.svg", "broken/x.svg: no such file or folder"),
    ("bar.txt/x.svg", "bar.txt/x.svg: it isn't a folder"),
    ("folder", "folder: it's a folder"),
    ("link", "folder: it's a folder"),
    ("folder/", "folder/: the path or the operation is invalid"),
    ("nodir/", "nodir/: the path or the operation is invalid"),
    (".", ".: the path or the operation is invalid"),
  )
}

fn disk_contents() -> (Map<Text, List<u8>>, Map<Text, Bool>) {
  scenarios.main_host().edit_disk(disk => (disk.files, disk.folders))
}

test "an -o that can't work is refused with no wait, and nothing is created" with scenarios {
  arguments = each("bar.txt corner.txt", "examples/tree.txt examples/bush.txt --place")
  (name, problem) = each_hopeless_output()
  with_tool(() => {
    write_file("folder/other", "other")
    scenarios.main_host().edit_disk(disk => {
      with Fs, Disk, FileInfo, FileControl = edit disk {
        file_details.make_symlink("folder", "link")
        file_details.make_symlink("nodir", "broken")
      }
    })

    before = disk_contents()
    expect run_command("{arguments} -o {name}")
      == CommandResult { exit_code: 3, stderr: "blockbot: couldn't write the SVG: {problem}\n" }
    expect disk_contents() == before
  })
}

// Planning the other eight places takes far longer than a test is given.
test "--place finds at once that a branching drawing needn't move" with scenarios {
  with_tool(() => {
    tree = example_text("tree.txt")
    write_file("moved.txt", "\n\n" + tree.lines().map(line => "...{line}\n").join(""))
    expect run_command("examples/tree.txt moved.txt --place -o show.svg") == summarized("""
      Complete: 0 moves in 0 trips.
      Act 1, examples/tree.txt to moved.txt shifted by (-3, -2): 0 moves in 0 trips.
      """)
  })
}

test "a swing and a slide are found in a branching shape" with scenarios {
  with_tool(() => {
    write_file("start", "....#.##\n....#.#\n.#.#####\n###..#.####\n..#####.#\n....#.#\n......##\n")
    write_file("end", "....#.##\n....#.#\n.#..####\n###.#.#####\n..#####.#\n....#.#\n......##\n")
    expect run_command("start end{each("", " --no-unwind")} -o show.svg")
      == summarized("Complete: 2 moves in 2 trips.")
    expect run_command("start end --place --no-unwind").stderr.contains("(0, 0): 2 moves in 2 ")
  })
}

test "each act that two moves can do takes two" with scenarios {
  with_tool(() => {
    write_file("left.txt", ".#\n##\n.#\n")
    write_file("right.txt", ".#\n.##\n.#\n")
    expect run_command("left.txt right.txt --loop -o show.svg") == summarized("""
      Complete: 4 moves in 4 trips.
      Act 1, left.txt to right.txt: 2 moves in 2 trips.
      Act 2, right.txt to left.txt: 2 moves in 2 trips.
      """)
  })
}

test "a drawing that begins with two byte-order marks is read, and isn't replaced" with scenarios {
  twice = "\u{feff}\u{feff}##\n.#\n"
  with_tool(() => {
    write_file("twice.txt", twice)
    expect run_command("-o twice.txt bar.txt tower.txt")
      == refusal("the SVG would replace the drawing twice.txt")
    expect read_file("twice.txt") == twice
    expect run_command("bar.txt twice.txt -o show.svg") == summarized("Complete: 1 move in 1 trip.")
  })
}

test "any number of byte-order marks are ignored, and take up no column" with scenarios {
  mark = "\u{feff}"
  with_tool(() => {
    write_file("thrice.txt", "{mark.repeat(3)}##\r\n.#\r\n")
    expect run_command("bar.txt thrice.txt -o show.svg")
      == summarized("Complete: 1 move in 1 trip.")

    write_file("draft", "{mark.repeat(5)}##.#\n")
    expect run_command("bar.txt hook.txt -o draft")
      == refusal("the SVG would replace the drawing draft")

    write_file("late.txt", "{mark.repeat(3)} {mark}###\n")
    expect run_command("late.txt bar.txt")
      == refusal("late.txt: line 1, column 2: use # for a module, and . or a space for a gap")
    expect run_command("bar.txt hook.txt -o late.txt") == summarized("Complete: 1 move in 1 trip.")

    write_file("marks.txt", mark.repeat(3))
    expect run_command("bar.txt marks.txt")
      == refusal("marks.txt: there are no modules. Draw each one as #")
  })
}
