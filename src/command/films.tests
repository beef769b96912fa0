// Whole films, byte for byte. Change a film in films/, or a checksum, only after comparing the old
// film and the new one in a browser.
import codec
import sha256
import server/scenarios { run_command }
import ../main { with_tool }

test "two long films have the checksums that were recorded" with scenarios {
  (arguments, sum) = each(
    (
      "examples/heart.txt examples/robot.txt",
      "0b4606a9a43abe884b0e84db55da981ecfddcf0b071cef3e021eb33a6c166753",
    ),
    (
      "examples/house.txt examples/spiral.txt --no-unwind",
      "338b98ad2fe6fb23ae0fcb74dd5a744057fb58147b7189843aa4b9caccb84423",
    ),
  )

  with_tool(() => {
    expect codec.hex(sha256.sha256(run_command(arguments).stdout)) == sum
  })
}
