// Where the SVG goes, and what -o refuses.
import file_details
import server/scenarios { CommandResult, read_file, read_file_bytes, run_command, write_file }
import ../main { refusal, summarized, with_tool }
import ./sketches { ByteOrderMarks, Sketch }

test "a complete plan is printed or saved, and exits with 0" with scenarios {
  with_tool(() => {
    summary = "Complete: 2 moves in 1 trip.\n"
    expect run_command("bar.txt corner.txt -o plan.svg") == CommandResult { stderr: summary }
    saved = read_file("plan.svg") else panic("nothing was saved")
    expect saved.starts_with("<svg ") and saved.ends_with("</svg>\n")
    expect run_command("bar.txt corner.txt") == CommandResult { stdout: saved, stderr: summary }
  })
}

test "an older SVG is replaced, though it has a #" with scenarios {
  with_tool(() => {
    write_file("old.svg", "<svg xmlns='http://www.w3.org/2000/svg'><rect fill='#111827'/></svg>\n")
    expect run_command("hook.txt tower.txt -o old.svg")
      == summarized("Complete: 3 moves in 2 trips.")
    expect read_file("old.svg") == run_command("hook.txt tower.txt").stdout
  })
}

test "a drawing that can't be read is replaced" with scenarios {
  with_tool(() => {
    scenarios.main_host().edit_disk(disk => {
      with Fs, Disk, FileInfo, FileControl = edit disk { file_details.chmod("tower.txt", 0o200) }
    })

    expect run_command("bar.txt hook.txt -o tower.txt").exit_code == 0
    expect read_file("tower.txt") == run_command("bar.txt hook.txt").stdout
  })
}

test "a kill, a power cut or a failing disk leaves the old SVG or the whole new one"
    with scenarios {
  with_tool(() => {
    write_file("plan.svg", "older")
    scenarios.check_all_or_nothing("bar.txt corner.txt -o {each("plan.svg", "new.svg")}")
  })
}

test "a drawing is never replaced by the SVG" with scenarios {
  with_tool(() => {
    expect run_command("bar.txt corner.txt -o ./corner.txt")
      == refusal("the SVG would replace the drawing corner.txt")
    expect read_file("corner.txt") == "##\n#.\n"
    expect run_command("bar.txt corner.txt -o ./bar.txt")
      == refusal("the SVG would replace the drawing bar.txt")
    expect read_file("bar.txt") == "###\n"
  })
}

test "the SVG replaces none of a show's drawings" with scenarios {
  with_tool(() => {
    name = each("bar.txt", "hook.txt", "tower.txt")
    before = read_file(name)
    expect run_command("bar.txt hook.txt tower.txt -o {name}")
      == refusal("the SVG would replace the drawing {name}")
    expect read_file(name) == before
  })
}

test "an -o that's one of the show's drawings is refused as it's read, under the show's name"
    with scenarios {
  with_tool(() => {
    expect run_command("bar.txt hook.txt{each("", " missing", " block.txt")} -o ./hook.txt")
      == refusal("the SVG would replace the drawing hook.txt")
  })
}

test "a drawing that isn't in the show isn't replaced either" with scenarios {
  (name, contents) = each(("tower.txt", "#\n#\n#\n"), ("./draft", "\u{feff}##. #\r\n\r\n.#\r\n"))
  with_tool(() => {
    write_file(name, contents)
    expect run_command("-o {name} bar.txt hook.txt")
      == refusal("the SVG would replace the drawing {name}")
    expect read_file(name) == contents
  })
}

// How far into the file the pieces begin. Files are read in chunks of about these sizes.
type Margin = nothing | page | many_pages

test "a file is kept if it's a drawing, and replaced if it isn't" (
  marks: ByteOrderMarks,
  margin: Margin,
  sketch: Sketch,
) with scenarios {
  var contents = marks.bytes()
  contents.grow_by([0, 4090, 131_066][Int(margin)], '.')
  contents.extend(sketch.bytes())

  with_tool(() => {
    write_file("file", contents)
    outcome = run_command("bar.txt corner.txt -o file")
    if sketch.stray is none and contents.has('#') {
      expect outcome == refusal("the SVG would replace the drawing file")
      expect read_file_bytes("file") == contents
    } else {
      expect outcome == summarized("Complete: 2 moves in 1 trip.")
      expect read_file("file") == run_command("bar.txt corner.txt").stdout
    }
  })
}

test "an SVG that can't be saved exits with 3" with scenarios {
  with_tool(() => {
    expect run_command("bar.txt corner.txt -o missing/plan.svg").exit_code == 3

    // Even a stuck plan doesn't exit with 1, or print its summary.
    expect run_command("dot.txt distant.txt -o missing/plan.svg") == CommandResult {
      exit_code: 3,
      stderr: "blockbot: couldn't write the SVG: missing/plan.svg: no such file or folder\n",
    }
  })
}

// Placing the bush by the tree takes far longer than a test is given.
test "a missing folder is reported before the planning" with scenarios {
  with_tool(() => {
    expect run_command("examples/tree.txt examples/bush.txt --place -o nodir/x.svg")
      == CommandResult {
        exit_code: 3,
        stderr: "blockbot: couldn't write the SVG: nodir/x.svg: no such file or folder\n",
      }
  })
}

// Each -o that names a folder or lies in a missing one, with what a save says of it.
fn each_hopeless_output() -> (Str, Str) {
  each(
    ("nodir/x.svg", "nodir/x.svg: no such file or folder"),
    ("folder/nodir/deeper/x.svg", "folder/nodir/deeper/x.svg: no such file or folder"),
    ("nodir/../x.svg", "nodir/../x.svg: no such file or folder"),
    ("broken/x.svg", "broken/x.svg: no such file or folder"),
    ("bar.txt/x.svg", "bar.txt/x.svg: it isn't a folder"),
    ("folder", "folder: it's a folder"),
    ("link", "folder: it's a folder"),
    ("folder/", "folder/: the path or the operation is invalid"),
    ("nodir/", "nodir/: the path or the operation is invalid"),
    (".", ".: the path or the operation is invalid"),
  )
}

fn disk_contents() -> (Map<Text, List<u8>>, Map<Text, Bool>) {
  scenarios.main_host().edit_disk(disk => (disk.files, disk.folders))
}

test "an -o that can't work is refused with no wait, and nothing is created" with scenarios {
  arguments = each("bar.txt corner.txt", "examples/tree.txt examples/bush.txt --place")
  (name, problem) = each_hopeless_output()
  with_tool(() => {
    write_file("folder/other", "other")
    scenarios.main_host().edit_disk(disk => {
      with Fs, Disk, FileInfo, FileControl = edit disk {
        file_details.make_symlink("folder", "link")
        file_details.make_symlink("nodir", "broken")
      }
    })

    before = disk_contents()
    expect run_command("{arguments} -o {name}")
      == CommandResult { exit_code: 3, stderr: "blockbot: couldn't write the SVG: {problem}\n" }
    expect disk_contents() == before
  })
}

test "what's wrong with the show's drawings is said before what's wrong with -o" with scenarios {
  with_tool(() => {
    arguments = each("bar.txt block.txt", "bar.txt hook.txt block.txt", "bar.txt missing")
    expect run_command("{arguments} -o {each("tower.txt", "nodir/x.svg", ".")}")
      == run_command(arguments)
  })
}
