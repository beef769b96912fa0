// Shifting the targets, with --place.
import server/scenarios { run_command, write_file }
import ../film { Film }
import ../helpers { example_text }
import ../main { summarized, with_tool }

test "--place gives even one act a line, but leaves its captions plain" with scenarios {
  with_tool(() => {
    expect run_command("flat.txt up.txt --place -o show.svg") == summarized("""
      Complete: 1 move in 1 trip.
      Act 1, flat.txt to up.txt shifted by (0, -1): 1 move in 1 trip.
      """)

    expect Film(run_command("flat.txt up.txt --place").stdout).caption_at(1.01) == "Trip 1 of 1"
    expect run_command("flat.txt flat.txt --place").stderr.contains(" shifted by (0, 0): 0 moves")
  })
}

test "each target is placed by the one before, and the way back isn't placed" with scenarios {
  with_tool(() => {
    expect run_command("bar.txt tower.txt far.txt --place --loop -o show.svg") == summarized("""
      Complete: 4 moves in 4 trips.
      Act 1, bar.txt to tower.txt shifted by (1, -1): 2 moves in 2 trips.
      Act 2, tower.txt to far.txt shifted by (-5, -2): 1 move in 1 trip.
      Act 3, far.txt to bar.txt: 1 move in 1 trip.
      """)
  })
}

test "placing the robot by the heart saves most of the moves" with scenarios {
  with_tool(() => {
    expect run_command("examples/heart.txt examples/robot.txt").stderr
      .starts_with("Complete: 1,354 moves ")
    expect run_command("examples/heart.txt examples/robot.txt --place").stderr
      .starts_with("Complete: 206 moves ")
  })
}

// Planning the other eight places takes far longer than a test is given.
test "--place finds at once that a branching drawing needn't move" with scenarios {
  with_tool(() => {
    tree = example_text("tree.txt")
    write_file("moved.txt", "\n\n" + tree.lines().map(line => "...{line}\n").join(""))
    expect run_command("examples/tree.txt moved.txt --place -o show.svg") == summarized("""
      Complete: 0 moves in 0 trips.
      Act 1, examples/tree.txt to moved.txt shifted by (-3, -2): 0 moves in 0 trips.
      """)
  })
}
