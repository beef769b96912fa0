// Whole films, byte for byte. Change a film in films/, or a checksum, only after comparing the old
// film and the new one in a browser.
import codec
import sha256
import server/scenarios { CommandResult, run_command, write_file }
import ../main { with_tool }

const looping_film: Str = embed "films/loop.svg"
const stuck_film: Str = embed "films/stuck.svg"
const wide_film: Str = embed "films/wide.svg"

test "a looping show has the film that was recorded" with scenarios {
  with_tool(() => {
    expect run_command("bar.txt hook.txt --loop --seconds 2") == CommandResult {
      stdout: looping_film,
      stderr: """
        Complete: 2 moves in 2 trips.
        Act 1, bar.txt to hook.txt: 1 move in 1 trip.
        Act 2, hook.txt to bar.txt: 1 move in 1 trip.

        """,
    }
  })
}

test "a show that's stuck in its second act has the film that was recorded" with scenarios {
  with_tool(() => {
    write_file("low.txt", "\n..#\n")
    expect run_command("dot.txt dot.txt low.txt dot.txt") == CommandResult {
      exit_code: 1,
      stdout: stuck_film,
      stderr: """
        Stuck after 0 moves in 0 trips, with 1 square unfilled.
        Act 1, dot.txt to dot.txt: 0 moves in 0 trips.
        Act 2, dot.txt to low.txt: stuck after 0 moves in 0 trips.
        A lone module has nothing to move along.

        o
        ..+

        # in place   o out of place   + unfilled

        """,
    }
  })
}

test "a stage that's too wide for tiles has the film that was recorded" with scenarios {
  with_tool(() => {
    write_file("remote.txt", ".".repeat(448) + "#\n")
    expect run_command("dot.txt remote.txt") == CommandResult {
      exit_code: 1,
      stdout: wide_film,
      stderr: """
        Stuck after 0 moves in 0 trips, with 1 square unfilled.
        A lone module has nothing to move along.

        o{".".repeat(447)}+

        # in place   o out of place   + unfilled

        """,
    }
  })
}

test "two long films have the checksums that were recorded" with scenarios {
  (arguments, sum) = each(
    (
      "examples/heart.txt examples/robot.txt",
      "0b4606a9a43abe884b0e84db55da981ecfddcf0b071cef3e021eb33a6c166753",
    ),
    (
      "examples/house.txt examples/spiral.txt --no-unwind",
      "338b98ad2fe6fb23ae0fcb74dd5a744057fb58147b7189843aa4b9caccb84423",
    ),
  )

  with_tool(() => {
    expect codec.hex(sha256.sha256(run_command(arguments).stdout)) == sum
  })
}
