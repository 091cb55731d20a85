// These tests run the real main, with the real C code, on a simulated machine.
import server/scenarios { CommandResult, run_command, start_command, write_file }

const lessons = "=== junk\nwin cash\n=== junk\nwin\n=== good\nlunch\n=== good\nlunch soon\n"

fn with_tool(mail: Str, scene: fn()) {
  scenarios.run(main, autostart: false, files: [("training", lessons), ("mail", mail)], scene)
}

test "each message is listed, and the folders are counted" with scenarios {
  mail = "=== junk: Prize\nWin cash!\n=== good: Plans\nLunch soon?\n=== good: Hi\nsay hi to Ann\n"
  expected = """
    #  label  old    new     new score  title
    1  junk   junk   junk       0.9375  Prize
    2  good   inbox  inbox      0.0625  Plans
    3  good   inbox  unsure     0.5000  Hi

                           inbox  unsure  junk
    good mail, old filter      2       0     0
    good mail, new filter      1       1     0
    junk mail, old filter      0       0     1
    junk mail, new filter      0       0     1

    Changed folder: 1 of 3

    """
  with_tool(mail, () => {
    expect run_command("training mail") == CommandResult { stdout: expected }
  })
}

test "there may be no mail to rescore" with scenarios {
  with_tool("", () => {
    result = run_command("training mail")
    expect result.exit_code == 0 and result.stdout.contains("Changed folder: 0 of 0\n")
  })
}

test "bad input is refused, with nothing printed" with scenarios {
  with_tool("=== junk\nwin\n", () => {
    expect run_command("mail mail") == CommandResult {
      exit_code: 1,
      stderr: "rescore: mail: there's no good mail to learn from\n",
    }

    expect run_command("training gone")
      == CommandResult { exit_code: 2, stderr: "rescore: gone: no such file or folder\n" }
    expect run_command("training").exit_code == 2

    write_file("mail", concat(["=== good\n", [0xff]]))
    expect run_command("training mail")
      == CommandResult { exit_code: 1, stderr: "rescore: mail:2: this isn't UTF-8\n" }
  })
}

test "a title can't send commands to the terminal" with scenarios {
  with_tool("=== good: a\x1b[2Jb\nsay hi to Ann\n", () => {
    output = run_command("training mail").stdout
    expect output.contains("a\u{fffd}[2Jb") and not output.has(0x1b)
  })
}

test "a reader that goes away ends the tool with 141" with scenarios {
  with_tool("", () => {
    process = start_command("training mail")
    process.close_output()
    expect process.wait_for_exit(1m) == 141
  })
}
