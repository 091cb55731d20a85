// Which files are refused, and which lines are only text.
import server/scenarios { CommandResult, run_command, write_file }
import /src/main { small_training, with_files }

fn expect_hidden_heading(place: Str) {
  advice = "a heading needs a line of its own, as `=== junk: TITLE` or `=== good: TITLE`, "
    + "and indenting the line makes it text"
  expect run_command("training mail")
    == CommandResult { exit_code: 1, stderr: "rescore: {place}: {advice}\n" }
}

test "bad input is refused, with nothing printed" with scenarios {
  with_files(small_training, "=== junk\nwin\n", () => {
    expect run_command("mail mail") == CommandResult {
      exit_code: 1,
      stderr: "rescore: mail: there's no good mail to learn from\n",
    }

    expect run_command("training gone")
      == CommandResult { exit_code: 2, stderr: "rescore: gone: no such file or folder\n" }
    expect run_command("training").exit_code == 2

    write_file("mail", concat(["=== good\n", [0xff]]))
    expect run_command("training mail")
      == CommandResult { exit_code: 1, stderr: "rescore: mail:2: this isn't UTF-8\n" }
  })
}

test "a hidden heading in the training mail is refused" with scenarios {
  (start, place) = each(
    ("=== junk: A\nwin cash=== good: B\n", "training:2"),
    ("=== junk: A\nwin cash\n== good: B\n", "training:3"),
  )
  training = "{start}lunch friday noon\n=== good: C\nhello\n"
  mail = "=== good: Q\nlunch friday noon\n"
  with_files(training, mail, () => expect_hidden_heading(place))
}

test "a hidden heading in the mail to rescore is refused, even in a title" with scenarios {
  (mail, place) = each(
    ("=== good: Q\r\nlunch\r\n\r\n====JUNK \r\nwin\r\n", "mail:4"),
    ("=== good: Q=== junk: R\nwin\n", "mail:1"),
  )
  with_files(small_training, mail, () => expect_hidden_heading(place))
}

test "other lines with equals signs, and indented ones, are text" with scenarios {
  training = "=== junk: A\nwin cash\n=== good: B\nlunch friday noon\n"
  mail = "=== good: Notes\n== Agenda ==\n==== good news ====\nstatus = good\n======\n"
    + " if mood == good:\n\t==== junk: quoted\nlunch\n"
  expected = """
    #  label  old    new     new score  title
    1  good   inbox  unsure     0.2500  Notes

    == Changed folders ==

    #1 Notes (good): inbox -> unsure
      inbox -> unsure  rare words are tempered: lunch
      new clues        lunch 0.2500

    """
  with_files(training, mail, () => {
    result = run_command("training mail")
    expect result.exit_code == 0 and result.stdout.starts_with(expected)
  })
}
