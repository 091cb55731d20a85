// What --suggest prints, and when it refuses.
import server/scenarios { CommandResult, run_command }
import /src/fixtures { Seen, seen, training_file }
import /src/main {
  four_messages, leaning_training, sample_mail, sample_training, small_training, with_files,
  with_totals,
}

// Five times as much junk as good mail to learn from, and junk that's padded with good words.
fn with_lopsided_mail(scene: fn()) {
  junk_words = List.filled_by(25, at => "j{10 + at}")
  good_words = List.filled_by(15, at => "g{10 + at}")
  var rows: List<Seen> = [
    seen("cash", junk: 20),
    seen("prize", junk: 15),
    seen("click", junk: 10),
    seen("lunch", good: 4),
  ]
  for word in "offer garden hose shed rake seeds".words() { rows.push(seen(word, junk: 2)) }
  rows += junk_words.map(word => seen(word, junk: 4)) + good_words.map(word => seen(word, good: 1))

  mail = "=== good: Garden\ngarden hose shed rake seeds\n=== good: Lunch\nlunch\n"
    + "=== junk: Click\ncash prize click\n=== junk: Offer\ncash prize offer\n=== junk: Cash\ncash\n"
    + "=== junk: Padded\n{(good_words + junk_words).join(" ")}\n"
  training = training_file(junk: 20, good: 4, words: rows)
  with_files(training, mail, scene)
}

fn same_mail_refusal(training_name: Str, mail_name: Str) -> CommandResult {
  CommandResult {
    exit_code: 1,
    stderr: "rescore: {training_name} and {mail_name} hold the same mail, "
      + "so try settings on mail that wasn't used for training\n",
  }
}

test "a suggestion compares six rows, and names the first that's cheapest" with scenarios {
  expected = """
    balance  clues  junk above  good junked  junk missed  cost
    no          15      0.9999            0            2     2
    no          50      0.9999            0            2     2
    no         150      0.9999            0            2     2
    yes         15      0.9900            0            2     2
    yes         50      0.9900            0            1     1
    yes        150      0.9900            0            1     1

    Cost of the defaults: 10
    Suggested: --balance --clues 50 --junk-above 0.9900

    """
  with_lopsided_mail(() => {
    expect run_command("--suggest training mail") == CommandResult { stdout: expected }
  })
}

test "the sample mail gives README.md's suggestion" with scenarios {
  expected = """
    balance  clues  junk above  good junked  junk missed  cost
    no          15      0.9000            0            2     2
    no          50      0.9000            0            2     2
    no         150      0.9000            0            2     2
    yes         15      0.9000            0            2     2
    yes         50      0.9000            0            2     2
    yes        150      0.9000            0            2     2

    Cost of the defaults: 2
    Suggested: --clues 15 --junk-above 0.9000

    """
  with_files(sample_training, sample_mail, () => {
    expect run_command("--suggest training mail") == CommandResult { stdout: expected }
  })
}

test "the suggested settings give the counts in their row" with scenarios {
  expected = """
    Settings: --balance --clues 50 --junk-above 0.9900

    #  label  old    new     new score  title
    1  good   junk   unsure     0.9497  Garden
    2  good   inbox  inbox      0.1000  Lunch
    3  junk   junk   junk       0.9968  Click
    4  junk   junk   junk       0.9913  Offer
    5  junk   junk   unsure     0.9000  Cash
    6  junk   junk   junk       0.9994  Padded

    == Changed folders ==

    #1 Garden (good): junk -> unsure
      junk -> unsure  the junk threshold is now 0.9900
      new clues       garden 0.6429, hose 0.6429, rake 0.6429, seeds 0.6429, shed 0.6429

    #5 Cash (junk): junk -> unsure
      junk -> unsure  the junk threshold is now 0.9900
      new clues       cash 0.9000
    """
  with_lopsided_mail(() => {
    expect run_command("--balance --clues 50 --junk-above 0.9900 training mail")
      == CommandResult { stdout: with_totals(expected) }
  })
}

test "a suggestion needs mail of both kinds" with scenarios {
  (mail, missing) =
    each(("=== good: Only good\nthe\n", "junk"), ("=== junk\n", "good"), ("", "junk"))
  with_files(leaning_training(), mail, () => {
    expect run_command("--suggest training mail") == CommandResult {
      exit_code: 1,
      stderr: "rescore: mail: there's no {missing} mail to try settings on\n",
    }
  })
}

test "a suggestion can't be given a setting, even its default" with scenarios {
  setting = each("--balance", "--clues 15", "--junk-above 0.9", "--inbox-below 0.2")
  with_files(small_training, small_training, () => {
    for options in ["--suggest {setting}", "{setting} --suggest"] {
      result = run_command("{options} training mail")
      expect result.exit_code == 2 and result.stdout == "" and result.stderr.contains("--suggest")
    }
  })
}

test "a suggestion isn't tried on the training file, or on a copy of it" with scenarios {
  name = each("training", "mail")
  with_files(four_messages, four_messages, () => {
    expect run_command("--suggest training {name}") == same_mail_refusal("training", name)
  })
}

test "one more blank line is enough for the same mail to go unnoticed" with scenarios {
  training = "=== junk: Offer\ncash prize\n=== good: Friday\nlunch\n"
  expected = """
    balance  clues  junk above  good junked  junk missed  cost
    no          15      0.9000            0            1     1
    no          50      0.9000            0            1     1
    no         150      0.9000            0            1     1
    yes         15      0.9000            0            1     1
    yes         50      0.9000            0            1     1
    yes        150      0.9000            0            1     1

    Cost of the defaults: 1
    Suggested: --clues 15 --junk-above 0.9000

    """
  with_files(training, training + "\n", () => {
    expect run_command("--suggest training mail") == CommandResult { stdout: expected }
  })
}

test "a suggestion is refused exactly when both files have the same bytes" (texts: List<(Bool, u8)>)
    with scenarios {
  drawn = texts
    .map(((is_junk, word)) => "=== {if is_junk { "junk" } else { "good" }}\nw{word}\n")
    .join("")
  training = drawn + four_messages
  mail = each(
    training,
    four_messages,
    four_messages + drawn,
    training + training,
    training + "\n",
    "\u{feff}" + training,
    training.replace("\n", "\r\n"),
    training.replace("Monday", "Sunday"),
  )
  with_files(training, mail, () => {
    result = run_command("--suggest training mail")
    if mail == training {
      expect result == same_mail_refusal("training", "mail")
    } else {
      expect result.exit_code == 0 and result.stderr == "" and result.stdout.contains("Suggested: ")
    }
  })
}

test "a mistake in a file is refused before it's noticed that both are the same" with scenarios {
  (mail, refusal) = each(
    ("", "mail: there's no junk mail to learn from"),
    ("=== junk\nwin\n", "mail: there's no good mail to learn from"),
    ("win\n", "mail:1: this text comes before the first heading, such as `=== junk: TITLE`"),
  )
  with_files(small_training, mail, () => {
    expect run_command("--suggest mail mail")
      == CommandResult { exit_code: 1, stderr: "rescore: {refusal}\n" }
    expect run_command("--suggest mail gone")
      == CommandResult { exit_code: 1, stderr: "rescore: {refusal}\n" }
  })
}

test "training mail that lacks a label is refused for that, and not for having a copy"
    with scenarios {
  with_files("=== junk\ncash\n", "=== junk\ncash\n", () => {
    expect run_command("--suggest training mail") == CommandResult {
      exit_code: 1,
      stderr: "rescore: training: there's no good mail to learn from\n",
    }
  })
}
