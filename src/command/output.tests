// Where the SVG goes, and what -o refuses.
import file_details
import server/scenarios { CommandResult, read_file, read_file_bytes, run_command, write_file }
import ../main { refusal, summarized, with_tool }
import ./sketches { ByteOrderMarks, Sketch }

fn disk_contents() -> (Map<Text, List<u8>>, Map<Text, Bool>) {
  scenarios.main_host().edit_disk(disk => (disk.files, disk.folders))
}

test "a complete plan is printed or saved, and exits with 0" with scenarios {
  with_tool(() => {
    summary = "Complete: 2 moves in 1 trip.\n"
    expect run_command("bar.txt corner.txt -o plan.svg") == CommandResult { stderr: summary }
    saved = read_file("plan.svg") else panic("nothing was saved")
    expect saved.starts_with("<svg ") and saved.ends_with("</svg>\n")
    expect run_command("bar.txt corner.txt") == CommandResult { stdout: saved, stderr: summary }
  })
}

test "a file that isn't a drawing is replaced, though it has a #" with scenarios {
  contents = each(
    "<svg xmlns='http://www.w3.org/2000/svg'><rect fill='#111827'/></svg>\n",
    "\u{feff}\u{feff}\u{feff} \u{feff}###\n",
  )

  with_tool(() => {
    write_file("old.svg", contents)
    expect run_command("hook.txt tower.txt -o old.svg")
      == summarized("Complete: 3 moves in 2 trips.")
    expect read_file("old.svg") == run_command("hook.txt tower.txt").stdout
  })
}

test "a drawing that can't be read is replaced" with scenarios {
  with_tool(() => {
    scenarios.main_host().edit_disk(disk => {
      with Fs, Disk, FileInfo, FileControl = edit disk { file_details.chmod("tower.txt", 0o200) }
    })

    expect run_command("bar.txt hook.txt -o tower.txt").exit_code == 0
    expect read_file("tower.txt") == run_command("bar.txt hook.txt").stdout
  })
}

test "a kill, a power cut or a failing disk leaves the old SVG or the whole new one"
    with scenarios {
  with_tool(() => {
    write_file("plan.svg", "older")
    scenarios.check_all_or_nothing("bar.txt corner.txt -o {each("plan.svg", "new.svg")}")
  })
}

test "one of the show's drawings is refused as it's read, under the show's name" with scenarios {
  (arguments, name) = each(
    ("bar.txt corner.txt", "bar.txt"),
    ("bar.txt hook.txt", "hook.txt"),
    ("bar.txt hook.txt tower.txt", "bar.txt"),
    ("bar.txt hook.txt tower.txt", "hook.txt"),
    ("bar.txt hook.txt tower.txt", "tower.txt"),
    ("bar.txt hook.txt missing", "hook.txt"),
    ("bar.txt hook.txt block.txt", "hook.txt"),
  )

  with_tool(() => {
    before = disk_contents()
    expect run_command("{arguments} -o {each("", "./")}{name}")
      == refusal("the SVG would replace the drawing {name}")
    expect disk_contents() == before
  })
}

test "one of the show's drawings is kept even if it has a mistake in it" with scenarios {
  with_tool(() => {
    write_file("typo.txt", "##x\n")
    expect run_command("bar.txt typo.txt -o typo.txt")
      == refusal("the SVG would replace the drawing typo.txt")
    expect read_file("typo.txt") == "##x\n"
  })
}

test "a drawing outside the show is refused under the name that -o gives it" with scenarios {
  (name, contents) = each(
    ("tower.txt", "#\n#\n#\n"),
    ("./draft", "\u{feff}##. #\r\n\r\n.#\r\n"),
    ("twice.txt", "\u{feff}\u{feff}##\n.#\n"),
    ("draft", "\u{feff}\u{feff}\u{feff}\u{feff}\u{feff}##.#\n"),
  )

  with_tool(() => {
    write_file(name, contents)
    expect run_command("-o {name} bar.txt hook.txt")
      == refusal("the SVG would replace the drawing {name}")
    expect read_file(name) == contents
  })
}

// How far into the file the pieces begin. Files are read in chunks of about these sizes.
type Margin = nothing | page | many_pages

test "a file is kept if it's a drawing, and replaced if it isn't" (
  marks: ByteOrderMarks,
  margin: Margin,
  sketch: Sketch,
) with scenarios {
  var contents = marks.bytes()
  contents.grow_by([0, 4090, 131_066][Int(margin)], '.')
  contents.extend(sketch.bytes())

  with_tool(() => {
    write_file("file", contents)
    outcome = run_command("bar.txt corner.txt -o file")
    if sketch.stray is none and contents.has('#') {
      expect outcome == refusal("the SVG would replace the drawing file")
      expect read_file_bytes("file") == contents
    } else {
      expect outcome == summarized("Complete: 2 moves in 1 trip.")
      expect read_file("file") == run_command("bar.txt corner.txt").stdout
    }
  })
}

// Each -o that names a folder or lies in a missing one, with what a save says of it.
fn each_hopeless_output() -> (Str, Str) {
  each(
    ("nodir/x.svg", "nodir/x.svg: no such file or folder"),
    ("folder/nodir/deeper/x.svg", "folder/nodir/deeper/x.svg: no such file or folder"),
    ("nodir/../x.svg", "nodir/../x.svg: no such file or folder"),
    ("broken/x.svg", "broken/x.svg: no such file or folder"),
    ("bar.txt/x.svg", "bar.txt/x.svg: it isn't a folder"),
    ("folder", "folder: it's a folder"),
    ("link", "folder: it's a folder"),
    ("folder/", "folder/: the path or the operation is invalid"),
    ("nodir/", "nodir/: the path or the operation is invalid"),
    (".", ".: the path or the operation is invalid"),
  )
}

test "an -o that can't work is refused with no wait, and nothing is created" with scenarios {
  arguments = each(
    "bar.txt corner.txt",
    "dot.txt distant.txt",  // Even a stuck show doesn't exit with 1, or print its summary.
    "examples/tree.txt examples/bush.txt --place",  // This takes far longer than a test is given.
  )

  (name, problem) = each_hopeless_output()
  with_tool(() => {
    write_file("folder/other", "other")
    scenarios.main_host().edit_disk(disk => {
      with Fs, Disk, FileInfo, FileControl = edit disk {
        file_details.make_symlink("folder", "link")
        file_details.make_symlink("nodir", "broken")
      }
    })

    before = disk_contents()
    expect run_command("{arguments} -o {name}")
      == CommandResult { exit_code: 3, stderr: "blockbot: couldn't write the SVG: {problem}\n" }
    expect disk_contents() == before
  })
}

test "a save that fails after the planning exits with 3, and prints no summary" with scenarios {
  with_tool(() => {
    write_file("plan.svg", "older")
    scenarios.main_host().edit_disk(disk => { disk.free_bytes = 0 })
    expect run_command("{each("bar.txt hook.txt", "dot.txt next.txt")} -o plan.svg")
      == CommandResult {
        exit_code: 3,
        stderr: "blockbot: couldn't write the SVG: plan.svg: the disk is full\n",
      }

    expect read_file("plan.svg") == "older"
  })
}

test "what's wrong with the show's drawings is said before what's wrong with -o" with scenarios {
  with_tool(() => {
    arguments = each("bar.txt block.txt", "bar.txt hook.txt block.txt", "bar.txt missing")
    expect run_command("{arguments} -o {each("tower.txt", "nodir/x.svg", ".")}")
      == run_command(arguments)
  })
}
