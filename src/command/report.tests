// The report as a whole, and what it makes of a message's words.
import server/scenarios { CommandResult, run_command, start_command }
import /src/fixtures { seen, training_file }
import /src/main {
  four_messages, sample_mail, sample_report, sample_training, small_training, with_files,
  with_totals,
}

fn everyday_training() -> Text {
  training_file(junk: 10, good: 10, words: [
    seen("cash", junk: 9),
    seen("prize", junk: 5),
    seen("free", junk: 8, good: 2),
    seen("tea", junk: 4, good: 5),
    seen("lunch", good: 4),
    seen("the", junk: 10, good: 10),
  ])
}

test "each message is listed, changes are explained, and the folders are counted" with scenarios {
  mail = "=== junk: Prize\nWin cash!\n=== good: Plans\nLunch soon?\n=== good: Hi\nsay hi to Ann\n"
  expected = """
    #  label  old    new     new score  title
    1  junk   junk   junk       0.9375  Prize
    2  good   inbox  inbox      0.0625  Plans
    3  good   inbox  unsure     0.5000  Hi

    == Changed folders ==

    #3 Hi (good): inbox -> unsure
      inbox -> unsure  unknown words no longer count as good: ann, hi, say, to
      new clues        none

                           inbox  unsure  junk
    good mail, old filter      2       0     0
    good mail, new filter      1       1     0
    junk mail, old filter      0       0     1
    junk mail, new filter      0       0     1

    Changed folder: 1 of 3
    Old verdict came from vanishing products: 0
    Old verdict depended on word order: 0

    """
  with_files(small_training, mail, () => {
    expect run_command("training mail") == CommandResult { stdout: expected }
  })
}

test "the sample mail gives the sample report" with scenarios {
  with_files(sample_training, sample_mail, () => {
    expect run_command("training mail") == CommandResult { stdout: sample_report.utf8_lossy() }
  })
}

test "there may be no mail to rescore" with scenarios {
  with_files(small_training, "", () => {
    result = run_command("training mail")
    expect result.exit_code == 0 and result.stdout.contains("Changed folder: 0 of 0\n")
  })
}

test "with no mail, the tables are still printed" with scenarios {
  expected = "#  label  old  new  new score  title"
  with_files(everyday_training(), "", () => {
    expect run_command("training mail") == CommandResult { stdout: with_totals(expected) }
  })
}

test "the report accepts one file as both" with scenarios {
  expected = """
    #  label  old    new     new score  title
    1  junk   junk   junk       0.9375  Offer
    2  junk   junk   unsure     0.8333  Again
    3  good   inbox  inbox      0.0625  Friday
    4  good   inbox  inbox      0.1667  Monday

    == Changed folders ==

    #2 Again (junk): junk -> unsure
      junk -> unsure  rare words are tempered: cash
      new clues       cash 0.8333
    """
  with_files(small_training, four_messages, () => {
    expect run_command("mail mail") == CommandResult { stdout: with_totals(expected) }
  })
}

test "repeats, order and unknown words don't change a new score" with scenarios {
  mail = "=== good: Once\nfree tea\n=== good: Repeated\nfree tea free tea free\n"
    + "=== good: Reordered\ntea tea free free free\n"
    + "=== junk: Padded\nfree zebra zebra zebra yak yak gnu gnu gnu gnu\n"
  expected = """
    #  label  old     new     new score  title
    1  good   unsure  unsure     0.7356  Once
    2  good   junk    unsure     0.7356  Repeated
    3  good   junk    unsure     0.7356  Reordered
    4  junk   inbox   unsure     0.7727  Padded

    == Changed folders ==

    #2 Repeated (good): junk -> unsure
      junk -> unsure  repeated words count once: free
      new clues       free 0.7727, tea 0.4500

    #3 Reordered (good): junk -> unsure
      junk -> unsure  repeated words count once: free
      new clues       free 0.7727, tea 0.4500

    #4 Padded (junk): inbox -> unsure
      inbox -> unsure  unknown words no longer count as good: gnu, zebra, yak
      new clues        free 0.7727
    """
  with_files(everyday_training(), mail, () => {
    expect run_command("training mail") == CommandResult { stdout: with_totals(expected) }
  })
}

test "a title isn't scored, so it can't make a message known" with scenarios {
  options = "--clues 15 --junk-above 0.9000 --inbox-below 0.7000"
  mail = "=== junk: Claim your cash prize\n=== junk: Strange\nch3ap v1agra p1lls n0w\n"
    + "=== good: Even\nthe zebra\n"
  expected = """
    Settings: --clues 15 --junk-above 0.9000 --inbox-below 0.7000

    #  label  old     new     new score  title
    1  junk   unsure  unsure     0.5000  Claim your cash prize
    2  junk   inbox   unsure     0.5000  Strange
    3  good   unsure  inbox      0.5000  Even

    == Changed folders ==

    #2 Strange (junk): inbox -> unsure
      inbox -> unsure  unknown words no longer count as good: ch3ap, n0w, p1lls, v1agra
      new clues        none

    #3 Even (good): unsure -> inbox
      unsure -> inbox  the inbox threshold is now 0.7000
      new clues        the 0.5000
    """
  with_files(everyday_training(), mail, () => {
    expect run_command("{options} training mail") == CommandResult { stdout: with_totals(expected) }
  })
}

test "punctuation and a byte order mark leave a word known, but an emoji or a capital É doesn't"
    with scenarios {
  training = "\u{feff}=== junk\rCASH prize café\r=== junk\rcash prize café\r"
    + "\u{feff}=== good\r\nlunch\r\n"
  mail = "=== junk: Punctuation\r“CASH”—prize\r=== junk: Emoji\ncash💰 prize🎁\n"
    + "=== junk: Soft hyphen\nca\u{ad}sh\n=== junk: Capital\nCAFÉ\n"
    + "=== junk: Mark\nca\u{feff}sh café\n"
  expected = """
    #  label  old     new     new score  title
    1  junk   junk    junk       0.9615  Punctuation
    2  junk   unsure  unsure     0.5000  Emoji
    3  junk   unsure  unsure     0.5000  Soft hyphen
    4  junk   unsure  unsure     0.5000  Capital
    5  junk   junk    junk       0.9615  Mark
    """
  with_files(training, mail, () => {
    expect run_command("training mail") == CommandResult { stdout: with_totals(expected) }
  })
}

test "moving a word to a line of its own doesn't change the score" with scenarios {
  // The splitter takes U+3000, the wide space of Japanese mail, for a word.
  training = "=== junk\nwin \u{3000}\n=== junk\nwin \u{3000}\n=== good\nlunch\n"
  mail = "=== junk: A\nwin \u{3000}\nnow\n=== junk: B\nwin now\n\u{3000}\n"
  with_files(training, mail, () => {
    output = run_command("training mail").stdout
    expect output.contains("junk     0.9615  A\n") and output.contains("junk     0.9615  B\n")
  })
}

test "an invisible character hides a word, as README.md warns" with scenarios {
  hidden = each("\u{ad}", "\u{200b}")
  training = "=== junk\ncash prize claim\n=== good\nlunch\n"
  mail = "=== junk: Hidden\nca{hidden}sh pri{hidden}ze cla{hidden}im\n"
  with_files(training, mail, () => {
    output = run_command("training mail").stdout
    expect output.contains("unsure     0.5000  Hidden\n") and output.contains("  none\n")
  })
}

test "a title can't send commands to the terminal" with scenarios {
  mail = "=== good: a\x1b[2Jb\nsay hi to Ann\n"
  with_files(small_training, mail, () => {
    output = run_command("training mail").stdout
    expect output.contains("a\u{fffd}[2Jb") and not output.has(0x1b)
  })
}

test "a reader that goes away ends the tool with 141" with scenarios {
  with_files(small_training, "", () => {
    process = start_command("training mail")
    process.close_output()
    expect process.wait_for_exit(1m) == 141
  })
}
