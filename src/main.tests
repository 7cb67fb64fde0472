// These tests run the real main on a simulated machine.
import server/scenarios { CommandResult, run_command, start_command, write_file }

fn with_tool(scene: fn()) {
  scenarios.run(
    main,
    autostart: false,
    files: [("a", "wafer A\nmachines M\n.X\n"), ("b", "wafer B\r\nmachines M\r\nX.\r\n")],
    scene,
  )
}

fn refused(exit_code: u8, message: Str) -> CommandResult {
  CommandResult { exit_code, stderr: "scars: {message}\n" }
}

test "reads several files, or standard input" with scenarios {
  with_tool(() => {
    expect run_command("find a b").stdout.starts_with("2 wafers")
    expect run_command("find", input: "wafer C\nmachines M\nX").stdout.starts_with("1 wafer")
  })
}

test "skips a byte-order mark, but only at the start" with scenarios {
  with_tool(() => {
    expect run_command("find", input: "\u{feff}wafer C\nmachines M\nX").exit_code == 0
    expect run_command("find", input: "\n\u{feff}wafer C\nmachines M\nX").exit_code == 1
  })
}

test "reads what it invents" with scenarios {
  with_tool(() => {
    input = run_command("invent --wafers 5 --across 9").stdout
    expect run_command("find", input: input).stdout.starts_with("5 wafers")
  })
}

test "invents lots of any size above 0" with scenarios {
  with_tool(() => {
    lines =
      run_command("invent --wafers 3 --across 1 --lot-size 2").stdout.lines().map(line => copy line)
    expect lines.filter(line => line.starts_with("lot")) == ["lot L0001", "lot L0001", "lot L0002"]
    expect run_command("invent --lot-size 0").exit_code == 2
  })
}

test "says what's wrong with the input" with scenarios {
  with_tool(() => {
    expect run_command("find") == refused(1, "the input has no wafers")
    expect run_command("find a a") == refused(1, "a, line 1: there's already a wafer named A")
    expect run_command("find", input: "\nwafer C")
      == refused(1, "standard input, line 2: wafer C has no map")
    expect run_command("find x") == refused(2, "\"x\": no such file or folder")
  })
}

test "refuses a comment among the machines" with scenarios {
  with_tool(() => {
    expect run_command("find", input: "wafer A\nmachines ETCH-2 # was ETCH-3\nX.\n..\n")
      == refused(1, "standard input, line 2: a comment needs a line of its own")
  })
}

test "refuses a batch in which only some wafers have a lot" with scenarios {
  with_tool(() => {
    write_file("a.txt", "wafer A-1\nlot A\nmachines CMP-1\nX.\n..\n")
    write_file(
      "b.txt",
      "wafer A-2\nlot A\nmachines CMP-1\nX.\n..\nwafer B-1\nmachines CMP-2\n..\n..\n",
    )
    expect run_command("find a.txt b.txt")
      == refused(1, "b.txt, line 6: wafer B-1 has no lot, but earlier wafers do")
  })
}

test "refuses a wafer's second lot line" with scenarios {
  with_tool(() => {
    expect run_command("find", input: "wafer A-1\nlot A\nmachines CMP-1\nlot A\nX.\n..\n")
      == refused(1, "standard input, line 4: wafer A-1 already has a lot")
  })
}

test "refuses to watch a machine that every tested wafer visited" with scenarios {
  with_tool(() => {
    write_file("untested", "wafer C\nmachines N\n--\n")
    expect run_command("find a b untested --watch M")
      == refused(2, "can't watch \"M\": every tested wafer visited it, so it can't be a suspect")
    expect run_command("find untested --watch N")
      == refused(2, "can't watch \"N\": no tested wafer visited it")
  })
}

test "a mistake in the input is reported before a name that can't be watched" with scenarios {
  with_tool(() => {
    expect run_command("find a a --watch N")
      == refused(1, "a, line 1: there's already a wafer named A")
  })
}

test "a reader that goes away ends the tool with 141" with scenarios {
  with_tool(() => {
    process = start_command("find a")
    process.close_output()
    expect process.wait_for_exit(1m) == 141
  })
}

test "refuses an option that's out of range" with scenarios {
  option = each("--rotations 0", "--min-score 0", "--min-score 1.1", "--min-size 1", "--top 0")
  with_tool(() => { expect run_command("find a {option}").exit_code == 2 })
}
