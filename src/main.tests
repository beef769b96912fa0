// The fixture for the tests in command/, which run the real main on a simulated machine. That
// folder has a file for each feature.
import server/scenarios { CommandResult, write_file }
import ./helpers { examples }

// The drawings that every test finds on its disk, beside the project's own in examples/.
const drawings: List<(Str, Str)> = [
  // One module
  ("dot.txt", "#\n"),
  ("next.txt", ".#\n"),
  ("distant.txt", "..#\n"),

  // Two modules
  ("flat.txt", "##\n"),
  ("up.txt", "#\n#\n"),
  ("pair.txt", ".##\n"),

  // Three modules
  ("bar.txt", "###\n"),
  ("hook.txt", "##\n.#\n"),
  ("corner.txt", "##\n#.\n"),
  ("tower.txt", "#\n#\n#\n"),
  ("middle.txt", ".###\n"),
  ("far.txt", "\n\n.....##\n......#\n"),
  ("split.txt", "##.#\n"),

  // Four modules
  ("block.txt", "##\n##\n"),
  ("four.txt", "####\n"),
  ("tall.txt", "#\n#\n#\n#\n"),
  ("stub.txt", "#\n##\n#\n"),

  // More
  ("long.txt", "#####\n"),
  ("tee.txt", "#\n###\n#\n"),
  ("cup.txt", "###\n###\n.#\n"),
  ("nine.txt", "###\n###\n###\n"),
]

pub fn with_tool(scene: fn()) {
  files = drawings.map(((name, text)) => (name, text.bytes))
  scenarios.run(main, autostart: false, files: files, () => {
    for (name, contents) in examples { write_file("examples/{name}", contents) }
    scene()
  })
}

// A run that saved its SVG, and printed these lines.
pub fn summarized(lines: Str, exit_code: u8 = 0) -> CommandResult {
  CommandResult { exit_code, stderr: "{lines}\n" }
}

// A run that was refused for bad input.
pub fn refusal(message: Str) -> CommandResult {
  CommandResult { exit_code: 2, stderr: "blockbot: {message}\n" }
}
