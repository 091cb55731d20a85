// Reading the options, and refusing bad ones.
import server/scenarios { CommandResult, run_command }
import /src/main {
  sample_mail, sample_report, sample_training, small_training, with_files, with_totals,
}

fn expect_refused_value(option: Str, bad: Str, good: Str) {
  for command in [
    "{option} {bad} training mail",
    "{option}={bad} training mail",
    "{option}={bad} {option} {good} training mail",
    "training mail {option}",
  ] {
    result = run_command(command)
    expect result.exit_code == 2 and result.stdout == "" and result.stderr.contains(option)
  }
}

test "settings that are the defaults leave the report as it was" with scenarios {
  options = each(
    "--junk-above 0.9",
    "--junk-above 0.9000",
    "--clues 15",
    "--clues 3 --clues 15",
    "--inbox-below 0.2",
    "--inbox-below 0.7 --inbox-below 0.2000",
  )
  with_files(sample_training, sample_mail, () => {
    expect run_command("{options} training mail")
      == CommandResult { stdout: sample_report.utf8_lossy() }
  })
}

test "options may follow the files, and the last value of each is used" with scenarios {
  // Each message is there twice, and its copy counts again: one would leave "cash" at 0.75.
  training = "=== junk: Offer\ncash prize\n=== good: Friday\nlunch\n".repeat(2)
  mail = "=== good: Raffle\ncash prize\n"
  expected = """
    Settings: --clues 2 --junk-above 0.9700

    #  label  old   new     new score  title
    1  good   junk  unsure     0.9615  Raffle

    == Changed folders ==

    #1 Raffle (good): junk -> unsure
      junk -> unsure  the junk threshold is now 0.9700
      new clues       cash 0.8333, prize 0.8333
    """
  with_files(training, mail, () => {
    expect run_command("--clues 1 training mail --junk-above 0.97 --clues +02")
      == CommandResult { stdout: with_totals(expected) }
  })
}

test "a bad or missing value is refused, by its option's name" with scenarios {
  with_files(small_training, "", () => {
    for bad in ["0.4999", "1", ".9", "0.90000", "-0.9", "x", ""] {
      expect_refused_value("--junk-above", bad, "0.9")
    }

    for bad in ["0", "201", "-1", "1.5", "1e2", "18446744073709551631", "x", ""] {
      expect_refused_value("--clues", bad, "200")
    }

    for bad in ["0.0", "0.0000", "0", "0.9001", "1", ".2", "0.20000", "-0.2", "x", ""] {
      expect_refused_value("--inbox-below", bad, "0.2")
    }
  })
}

test "the inbox can't end above the junk threshold, whichever is given first" with scenarios {
  options = each(
    "--inbox-below 0.7001 --junk-above 0.7",
    "--junk-above 0.7 --inbox-below 0.7001",
    "--junk-above 0.99 --inbox-below 0.95 --junk-above 0.9",
  )
  with_files(small_training, small_training, () => {
    expect run_command("{options} training mail") == CommandResult {
      exit_code: 2,
      stderr: "rescore: --inbox-below can't be above the junk threshold (see --help)\n",
    }
  })
}
