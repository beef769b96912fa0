// How drawings are read, and which are refused.
import server/scenarios { run_command, write_file }
import ../main { refusal, summarized, with_tool }
import ./sketches { ByteOrderMarks, Sketch }

test "bad input is explained" with scenarios {
  with_tool(() => {
    expect run_command("bar.txt missing") == refusal("missing: no such file or folder")
    expect run_command("dot.txt bar.txt") == refusal("the start has 1 module, but the target has 3")
    expect run_command("split.txt bar.txt") == refusal(
      "split.txt: the module at line 1, column 4 isn't joined edge to edge with the one at line 1, column 1"
    )
    expect run_command("bar.txt dot.txt")
      == refusal("the start has 3 modules, but the target has 1")
    write_file("blank", "..\n")
    expect run_command("bar.txt blank")
      == refusal("blank: there are no modules. Draw each one as #")
    write_file("tabbed", "#\n##\t\n")
    expect run_command("tabbed bar.txt")
      == refusal("tabbed: line 2, column 3: use # for a module, and . or a space for a gap")
    expect run_command("bar.txt").exit_code == 2
  })
}

test "of three drawings or more, the first whose size differs is named" with scenarios {
  with_tool(() => {
    expect run_command("bar.txt hook.txt block.txt")
      == refusal("block.txt has 4 modules, but the start has 3")
    expect run_command("bar.txt dot.txt block.txt")
      == refusal("dot.txt has 1 module, but the start has 3")
    expect run_command("bar.txt block.txt --loop")
      == refusal("the start has 3 modules, but the target has 4")
  })
}

test "a drawing is checked even if the show would be stuck before it" with scenarios {
  with_tool(() => {
    expect run_command("dot.txt next.txt bar.txt")
      == refusal("bar.txt has 3 modules, but the start has 1")
    expect run_command("dot.txt next.txt missing") == refusal("missing: no such file or folder")
  })
}

test "any number of byte-order marks are ignored, and take up no column" with scenarios {
  mark = "\u{feff}"
  with_tool(() => {
    for contents in ["{mark.repeat(2)}##\n.#\n", "{mark.repeat(3)}##\r\n.#\r\n"] {
      write_file("marked.txt", contents)
      expect run_command("bar.txt marked.txt -o show.svg")
        == summarized("Complete: 1 move in 1 trip.")
    }

    write_file("late.txt", "{mark.repeat(3)} {mark}###\n")
    expect run_command("late.txt bar.txt")
      == refusal("late.txt: line 1, column 2: use # for a module, and . or a space for a gap")

    write_file("marks.txt", mark.repeat(3))
    expect run_command("bar.txt marks.txt")
      == refusal("marks.txt: there are no modules. Draw each one as #")
  })
}

test "byte-order marks at the start of a file change no answer" (
  marks: ByteOrderMarks,
  sketch: Sketch,
) with scenarios {
  with_tool(() => {
    for arguments in [
      "file bar.txt --trim",
      "corner.txt file",
      "bar.txt file -o file",
      "bar.txt corner.txt -o file",
    ] {
      write_file("file", sketch.bytes())
      plain = run_command(arguments)
      write_file("file", marks.bytes() + sketch.bytes())
      expect run_command(arguments) == plain
    }
  })
}
