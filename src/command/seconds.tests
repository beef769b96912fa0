// How long the moves take, with --seconds.
import server/scenarios { run_command }
import ../film { Film }
import ../main { refusal, with_tool }

test "--seconds sets the time between the opening and closing pauses" with scenarios {
  with_tool(() => {
    expect Film(run_command("bar.txt corner.txt --seconds 20").stdout).seconds() == 24.0
    expect run_command("bar.txt corner.txt --seconds 0").exit_code == 2
  })
}

test "a length that would swallow the pauses is refused" with scenarios {
  with_tool(() => {
    expect run_command("bar.txt corner.txt --seconds 100000").exit_code == 0
    expect run_command("bar.txt corner.txt --seconds {each(100_001, 10.pow(17), Int.max_value())}")
      == refusal("--seconds: has to be from 1 to 100000 (see --help)")
  })
}

type Zeros = Int where 0 <= it <= 16

// Any length up to a day has to be accepted.
test "every length that's accepted keeps its pauses" (digits: u8, zeros: Zeros) with scenarios {
  seconds = Int(digits) * 10.pow(zeros)
  with_tool(() => {
    outcome = run_command("bar.txt corner.txt --seconds {seconds}")
    if outcome.exit_code == 2 and not (1 <= seconds <= 86_400) { return }
    (film, end) = (Film(outcome.stdout), 1.0 + F64(seconds))
    for (moment, words) in [
      (0.99, "3 modules"),
      (1.01, "Trip 1 of 1"),
      (end - 0.01, "Trip 1 of 1"),
      (end + 0.01, "Complete: 2 moves in 1 trip"),
      (end + 2.99, "Complete: 2 moves in 1 trip"),
      (end + 3.01, "3 modules"),
    ] {
      expect film.caption_at(moment) == words
    }
  })
}
