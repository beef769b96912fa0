// Shows of one act or several, with and without --loop, and those that get stuck.
import server/scenarios { read_file, run_command, write_file }
import ../film { Film }
import ../main { summarized, with_tool }

test "several targets are built in turn, and one may come twice" with scenarios {
  with_tool(() => {
    expect run_command("bar.txt hook.txt hook.txt tower.txt -o show.svg") == summarized("""
      Complete: 4 moves in 3 trips.
      Act 1, bar.txt to hook.txt: 1 move in 1 trip.
      Act 2, hook.txt to hook.txt: 0 moves in 0 trips.
      Act 3, hook.txt to tower.txt: 3 moves in 2 trips.
      """)

    film = Film(run_command("bar.txt hook.txt hook.txt tower.txt --seconds 1").stdout)
    expect [0.5, 1.01, 2.0, 4.0, 5.99, 6.01, 9.01].map(moment => film.caption_at(moment)) == [
      "3 modules",
      "Act 1 of 3, trip 1 of 1",
      "Act 1 of 3 done",
      "Act 2 of 3 done",
      "Act 3 of 3, trip 2 of 2",
      "Complete: 4 moves in 3 trips",
      "3 modules",
    ]
  })
}

test "--loop adds an act that goes back to the start" with scenarios {
  with_tool(() => {
    expect run_command("bar.txt hook.txt --loop -o show.svg") == summarized("""
      Complete: 2 moves in 2 trips.
      Act 1, bar.txt to hook.txt: 1 move in 1 trip.
      Act 2, hook.txt to bar.txt: 1 move in 1 trip.
      """)

    expect run_command("bar.txt hook.txt bar.txt").stdout == read_file("show.svg")
  })
}

test "a swing and a slide are found in a branching shape" with scenarios {
  with_tool(() => {
    write_file("start", "....#.##\n....#.#\n.#.#####\n###..#.####\n..#####.#\n....#.#\n......##\n")
    write_file("end", "....#.##\n....#.#\n.#..####\n###.#.#####\n..#####.#\n....#.#\n......##\n")
    expect run_command("start end{each("", " --no-unwind")} -o show.svg")
      == summarized("Complete: 2 moves in 2 trips.")
    expect run_command("start end --place --no-unwind").stderr.contains("(0, 0): 2 moves in 2 ")
  })
}

test "each act that two moves can do takes two" with scenarios {
  with_tool(() => {
    write_file("left.txt", ".#\n##\n.#\n")
    write_file("right.txt", ".#\n.##\n.#\n")
    expect run_command("left.txt right.txt --loop -o show.svg") == summarized("""
      Complete: 4 moves in 4 trips.
      Act 1, left.txt to right.txt: 2 moves in 2 trips.
      Act 2, right.txt to left.txt: 2 moves in 2 trips.
      """)
  })
}

test "a plan that's stuck shows where, and exits with 1" with scenarios {
  with_tool(() => {
    outcome = run_command("dot.txt distant.txt")
    expect outcome.exit_code == 1
    expect outcome.stderr.contains("A lone module has nothing to move along.\n\no.+\n")
  })
}

test "the spiral gets stuck only with --no-unwind" with scenarios {
  with_tool(() => {
    expect run_command("examples/spiral.txt examples/house.txt").exit_code == 0
    outcome = run_command("examples/spiral.txt examples/house.txt --no-unwind")
    expect outcome.exit_code == 1 and outcome.stderr.starts_with("Stuck after ")
    expect outcome.stdout.contains(">Stuck after ")
  })
}

test "a show that's stuck in its first act still has that act's line" with scenarios {
  with_tool(() => {
    expect run_command("dot.txt next.txt {each("dot.txt", "--loop")} -o show.svg") == summarized(
      """
        Stuck after 0 moves in 0 trips, with 1 square unfilled.
        Act 1, dot.txt to next.txt: stuck after 0 moves in 0 trips.
        A lone module has nothing to move along.

        o+

        # in place   o out of place   + unfilled
        """,
      exit_code: 1,
    )
  })
}

test "a show ends in the first act that's stuck, with that act's reason and map" with scenarios {
  with_tool(() => {
    (house, spiral) = ("examples/house.txt", "examples/spiral.txt")
    alone = run_command("{house} {spiral} --no-unwind").stderr
    expect run_command("{house} {house} {spiral} {house} --no-unwind -o show.svg") == summarized(
      """
        Stuck after 489 moves in 36 trips, with 3 squares unfilled.
        Act 1, {house} to {house}: 0 moves in 0 trips.
        Act 2, {house} to {spiral}: stuck after 489 moves in 36 trips.
        {alone.lines()[1..].join("\n")}
        """,
      exit_code: 1,
    )
  })
}
