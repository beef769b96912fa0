// Drawings of different sizes, with --trim.
import server/scenarios { CommandResult, read_file, run_command, write_file }
import ../main { refusal, summarized, with_tool }

test "--trim takes the extra modules from the start or a target, and says so" with scenarios {
  (names, moves, loss) = each(
    ("four.txt tower.txt", "4 moves in 2 trips", "1 module from four.txt"),
    ("middle.txt long.txt", "0 moves in 0 trips", "2 modules from long.txt"),
    ("nine.txt cup.txt", "0 moves in 0 trips", "2 modules from nine.txt"),
    ("stub.txt tee.txt", "0 moves in 0 trips", "1 module from tee.txt"),
  )

  with_tool(() => {
    expect run_command("{names} --trim -o show.svg")
      == summarized("Complete: {moves}.\nTrimmed {loss}.")
  })
}

test "--trim changes nothing if the sizes agree" with scenarios {
  with_tool(() => {
    arguments = each("bar.txt hook.txt", "bar.txt far.txt --place --loop", "dot.txt next.txt")
    expect run_command("{arguments} --trim") == run_command(arguments)
  })
}

test "trimmed shapes are placed and looped, and a name that's given twice has one line"
    with scenarios {
  with_tool(() => {
    expect run_command("long.txt tall.txt bar.txt tall.txt --trim --place --loop -o show.svg")
      == summarized("""
        Complete: 8 moves in 8 trips.
        Act 1, long.txt to tall.txt shifted by (2, -1): 2 moves in 2 trips.
        Act 2, tall.txt to bar.txt shifted by (1, 0): 2 moves in 2 trips.
        Act 3, bar.txt to tall.txt shifted by (2, -1): 2 moves in 2 trips.
        Act 4, tall.txt to long.txt: 2 moves in 2 trips.
        Trimmed 2 modules from long.txt.
        Trimmed 1 module from tall.txt.
        """)

    expect run_command("long.txt bar.txt long.txt --trim").stderr.count("Trimmed") == 1
    expect read_file("long.txt") == "#####\n" and read_file("tall.txt") == "#\n#\n#\n#\n"
  })
}

test "a drawing has a line for each way that its name is spelled" with scenarios {
  with_tool(() => {
    expect run_command("long.txt middle.txt ./long.txt --trim -o show.svg") == summarized("""
      Complete: 0 moves in 0 trips.
      Act 1, long.txt to middle.txt: 0 moves in 0 trips.
      Act 2, middle.txt to ./long.txt: 0 moves in 0 trips.
      Trimmed 2 modules from long.txt.
      Trimmed 2 modules from ./long.txt.
      """)
  })
}

test "the summary doesn't mention a module that was passed over" with scenarios {
  with_tool(() => {
    write_file("arch.txt", "#####\n#...#\n##.##\n")
    write_file("cut.txt", "#####\n#...#\n##\n")
    expect run_command("arch.txt cut.txt --trim -o show.svg")
      == summarized("Complete: 0 moves in 0 trips.\nTrimmed 2 modules from arch.txt.")
  })
}

test "the film is that of drawings that were erased by hand, and left in one piece" with scenarios {
  with_tool(() => {
    options = each("", " --loop", " --place --loop")
    write_file("arch", "#####\n#...#\n##.##\n")
    write_file("ring", "####\n#..#\n####\n")
    write_file("nine", "###\n###\n###\n")
    outcome = run_command("arch nine ring --trim{options}")

    write_file("arch", "#####\n#...#\n##\n")
    write_file("ring", "####\n#..#\n###\n")
    by_hand = run_command("arch nine ring{options}")
    expect outcome == CommandResult {
      stdout: by_hand.stdout,
      stderr: by_hand.stderr + "Trimmed 2 modules from arch.\nTrimmed 1 module from ring.\n",
    }
  })
}

test "a stuck show names what was trimmed before its reason, even if it's never reached"
    with scenarios {
  with_tool(() => {
    ending = "A lone module has nothing to move along.\n\no+\n\n"
      + "# in place   o out of place   + unfilled"
    expect run_command("dot.txt pair.txt --trim -o show.svg") == summarized(
      """
        Stuck after 0 moves in 0 trips, with 1 square unfilled.
        Trimmed 1 module from pair.txt.
        {ending}
        """,
      exit_code: 1,
    )

    expect run_command("dot.txt next.txt bar.txt --trim -o show.svg") == summarized(
      """
        Stuck after 0 moves in 0 trips, with 1 square unfilled.
        Act 1, dot.txt to next.txt: stuck after 0 moves in 0 trips.
        Trimmed 2 modules from bar.txt.
        {ending}
        """,
      exit_code: 1,
    )
  })
}

test "drawings are checked as they're drawn, and only --trim lets sizes differ" with scenarios {
  with_tool(() => {
    expect run_command("four.txt tower.txt")
      == refusal("the start has 4 modules, but the target has 3")
    write_file("empty.txt", "...\n")
    expect run_command("bar.txt empty.txt --trim")
      == refusal("empty.txt: there are no modules. Draw each one as #")
    write_file("stray.txt", "###..#\n")
    expect run_command("bar.txt stray.txt --trim") == refusal(
      "stray.txt: the module at line 1, column 6 isn't joined edge to edge with the one at line 1, column 1"
    )
    write_file("apart.txt", "###\n...#\n")
    expect run_command("bar.txt apart.txt --trim") == refusal(
      "apart.txt: the module at line 2, column 4 isn't joined edge to edge with the one at line 1, column 1"
    )
  })
}

test "the help lists --trim" with scenarios {
  with_tool(() => { expect run_command("--help").stdout.contains("\n  --trim ") })
}
