// These tests run the real main, with the real C code, on a simulated machine.
import server/scenarios { CommandResult, run_command, start_command, write_file }
import ./fixtures { Seen, seen, training_file }

const small_training = "=== junk\nwin cash\n=== junk\nwin\n=== good\nlunch\n=== good\nlunch soon\n"

// Runs the scene on a machine that has these two files, named "training" and "mail".
fn with_files(training: [u8], mail: [u8], scene: fn()) {
  scenarios.run(main, autostart: false, files: [("training", training), ("mail", mail)], scene)
}

// Ends a report with the totals that go with it. They're counted from the lines that the test
// expects, so they're checked as exactly as if it had written them out.
fn with_totals(report: Str) -> Text {
  lines = report.lines()
  messages = lines.filter_map(listed_message)
  var totals = "                       inbox  unsure  junk\n"
  for label in ["good", "junk"] {
    labeled = messages.filter(message => message.label == label)
    totals.add("{label} mail, old filter{tally(labeled.map(message => message.old_folder))}\n")
    totals.add("{label} mail, new filter{tally(labeled.map(message => message.new_folder))}\n")
  }

  changed = messages.count(message => message.old_folder != message.new_folder)
  vanished = lines.count(line => line.contains("  underflow: "))
  reordered = lines.count(line => line.starts_with("  word order  "))
  "{report}\n\n{totals}\nChanged folder: {changed} of {messages.size}\n"
    + "Old verdict came from vanishing products: {vanished}\n"
    + "Old verdict depended on word order: {reordered}\n"
}

data ListedMessage { label: Text, old_folder: Text, new_folder: Text }

// Reads a row of the report's first table.
fn listed_message(line: Str) -> ListedMessage? {
  [number, label, old_folder, new_folder, ..] = line.words().list() else return none
  if number.to_int() is none { none } else { ListedMessage { label, old_folder, new_folder } }
}

fn tally(folders: [Text]) -> Text {
  columns = ["inbox", "unsure", "junk"]
  columns.map(name => "{folders.count(folder => folder == name)}".pad_start(2 + name.size)).join("")
}

test "each message is listed, changes are explained, and the folders are counted" with scenarios {
  mail = "=== junk: Prize\nWin cash!\n=== good: Plans\nLunch soon?\n=== good: Hi\nsay hi to Ann\n"
  expected = """
    #  label  old    new     new score  title
    1  junk   junk   junk       0.9375  Prize
    2  good   inbox  inbox      0.0625  Plans
    3  good   inbox  unsure     0.5000  Hi

    == Changed folders ==

    #3 Hi (good): inbox -> unsure
      inbox -> unsure  unknown words no longer count as good: ann, hi, say, to
      new clues        none

                           inbox  unsure  junk
    good mail, old filter      2       0     0
    good mail, new filter      1       1     0
    junk mail, old filter      0       0     1
    junk mail, new filter      0       0     1

    Changed folder: 1 of 3
    Old verdict came from vanishing products: 0
    Old verdict depended on word order: 0

    """
  with_files(small_training, mail, () => {
    expect run_command("training mail") == CommandResult { stdout: expected }
  })
}

test "a verdict from vanishing products is reported even if the folder stays" with scenarios {
  mail = "=== good: Long\n" + "blah ".repeat(300) + "lunch"
  expected = """
    == Same folder, but the old verdict was an accident ==

    #1 Long (good): inbox -> inbox
      inbox by luck  underflow: a product began to vanish at word 96 of 301, and in the end both did
      new clues      lunch 0.1667
    """
  with_files(small_training, mail, () => {
    output = run_command("training mail").stdout
    expect output.contains(expected) and output.contains("vanishing products: 1\n")
  })
}

test "a verdict from word order is reported even if the folder stays" with scenarios {
  training = "=== junk\nwin cash big prize\n=== good\nsoon\n"
  mail = "=== junk: Long\n" + "soon ".repeat(22) + "win cash big prize ".repeat(200)
  expected = """
    #1 Long (junk): junk -> junk
      junk by luck  underflow: a product began to vanish at word 19 of 822, and in the end both did
      word order    the old filter says inbox with its words reversed
    """
  with_files(training, mail, () => {
    output = run_command("training mail").stdout
    expect output.contains(expected) and output.contains("word order: 1\n")
  })
}

test "a wrong folder from one vanished product is counted, and only one is blamed" with scenarios {
  training = training_file(junk: 10, good: 10, words: [
    seen("the", junk: 9, good: 9),
    seen("tea", junk: 2, good: 8),
  ])
  mail = "=== good: Long\n" + "the ".repeat(148) + "tea"
  expected = """
    #1 Long (good): inbox -> unsure
      inbox -> unsure  underflow: a product began to vanish at word 127 of 149
      new clues        tea 0.2273, the 0.5000
    """
  with_files(training, mail, () => {
    output = run_command("training mail").stdout
    expect output.contains(expected) and output.contains("vanishing products: 1\n")
  })
}

test "a verdict from rounding is reported as that, even if the folder stays" with scenarios {
  training = training_file(junk: 10, good: 10, words: [
    seen("cash", junk: 6, good: 1),
    seen("now", junk: 9, good: 6),
  ])
  mail = "=== junk: Close\ncash now"

  // The old formula gives exactly 9 to 1, but the floats come out just below that.
  expected = """
    == Same folder, but the old verdict was an accident ==

    #1 Close (junk): unsure -> unsure
      unsure -> junk  rounding: the floats landed on the wrong side of a threshold
      junk -> unsure  rare words are tempered: cash, now
      new clues       cash 0.8125, now 0.5938
    """
  with_files(training, mail, () => {
    output = run_command("training mail").stdout
    expect output.contains(expected) and output.contains("vanishing products: 0\n")
  })
}

// The old formula gives "bee cat ant" exactly 1 to 4, but the floats come out just below that.
fn borderline_training() -> Text {
  training_file(junk: 10, good: 10, words: [
    seen("the", junk: 10, good: 10),
    seen("ant", junk: 1, good: 2),
    seen("bee", junk: 1, good: 8),
    seen("cat", junk: 4, good: 1),
  ])
}

fn padded(title: Str, padding: Int) -> Text {
  "=== good: {title}\nbee cat ant{" the".repeat(padding)}\n"
}

test "underflow isn't blamed for what rounding did, however long the message" with scenarios {
  mail = padded("Short", 0) + padded("Long", 121) + padded("Longer", 150)
  expected = """
    #  label  old    new     new score  title
    1  good   inbox  unsure     0.2411  Short
    2  good   inbox  unsure     0.2411  Long
    3  good   inbox  unsure     0.2411  Longer

    == Changed folders ==

    #1 Short (good): inbox -> unsure
      inbox -> unsure  rounding: the floats landed on the wrong side of a threshold
      word order       the old filter says unsure with its words reversed
      new clues        bee 0.1500, cat 0.7500, ant 0.3750

    #2 Long (good): inbox -> unsure
      inbox -> unsure  rounding: the floats landed on the wrong side of a threshold
      word order       the old filter says unsure with its words reversed
      new clues        bee 0.1500, cat 0.7500, ant 0.3750, the 0.5000

    #3 Longer (good): inbox -> unsure
      inbox by luck    underflow: a product began to vanish at word 124 of 153, and in the end both did
      inbox -> unsure  rounding: the floats landed on the wrong side of a threshold
      new clues        bee 0.1500, cat 0.7500, ant 0.3750, the 0.5000
    """
  with_files(borderline_training(), mail, () => {
    expect run_command("training mail") == CommandResult { stdout: with_totals(expected) }
  })
}

test "underflow and rounding are both reported when one undoes the other" with scenarios {
  mail = padded("Two wrongs", 122)
  expected = """
    #  label  old     new     new score  title
    1  good   unsure  unsure     0.2411  Two wrongs

    == Same folder, but the old verdict was an accident ==

    #1 Two wrongs (good): unsure -> unsure
      unsure -> inbox  underflow: a product began to vanish at word 124 of 125
      inbox -> unsure  rounding: the floats landed on the wrong side of a threshold
      word order       the old filter says inbox with its words reversed
      new clues        bee 0.1500, cat 0.7500, ant 0.3750, the 0.5000
    """
  with_files(borderline_training(), mail, () => {
    expect run_command("training mail") == CommandResult { stdout: with_totals(expected) }
  })
}

test "underflow and rounding each get their own part of a move" with scenarios {
  training = training_file(junk: 10, good: 10, words: [
    seen("the", junk: 10, good: 10),
    seen("cash", junk: 6, good: 1),
    seen("prize", junk: 9, good: 6),
  ])
  mail = "=== junk: Both faults\ncash prize" + " the".repeat(160)
  expected = """
    #  label  old    new     new score  title
    1  junk   inbox  unsure     0.8636  Both faults

    == Changed folders ==

    #1 Both faults (junk): inbox -> unsure
      inbox -> unsure  underflow: a product began to vanish at word 124 of 162, and in the end both did
      unsure -> junk   rounding: the floats landed on the wrong side of a threshold
      junk -> unsure   rare words are tempered: cash, prize
      new clues        cash 0.8125, prize 0.5938, the 0.5000
    """
  with_files(training, mail, () => {
    expect run_command("training mail") == CommandResult { stdout: with_totals(expected) }
  })
}

test "moving a word to a line of its own doesn't change the score" with scenarios {
  // The splitter takes U+3000, the wide space of Japanese mail, for a word.
  training = "=== junk\nwin \u{3000}\n=== junk\nwin \u{3000}\n=== good\nlunch\n"
  mail = "=== junk: A\nwin \u{3000}\nnow\n=== junk: B\nwin now\n\u{3000}\n"
  with_files(training, mail, () => {
    output = run_command("training mail").stdout
    expect output.contains("junk     0.9615  A\n") and output.contains("junk     0.9615  B\n")
  })
}

const sample_training: [u8] = embed "../samples/training.txt"
const sample_mail: [u8] = embed "../samples/mail.txt"
const sample_report: [u8] = embed "../samples/report.txt"

test "the sample mail gives the sample report" with scenarios {
  with_files(sample_training, sample_mail, () => {
    expect run_command("training mail") == CommandResult { stdout: sample_report.utf8_lossy() }
  })
}

test "there may be no mail to rescore" with scenarios {
  with_files(small_training, "", () => {
    result = run_command("training mail")
    expect result.exit_code == 0 and result.stdout.contains("Changed folder: 0 of 0\n")
  })
}

test "bad input is refused, with nothing printed" with scenarios {
  with_files(small_training, "=== junk\nwin\n", () => {
    expect run_command("mail mail") == CommandResult {
      exit_code: 1,
      stderr: "rescore: mail: there's no good mail to learn from\n",
    }

    expect run_command("training gone")
      == CommandResult { exit_code: 2, stderr: "rescore: gone: no such file or folder\n" }
    expect run_command("training").exit_code == 2

    write_file("mail", concat(["=== good\n", [0xff]]))
    expect run_command("training mail")
      == CommandResult { exit_code: 1, stderr: "rescore: mail:2: this isn't UTF-8\n" }
  })
}

fn expect_hidden_heading(place: Str) {
  advice = "a heading needs a line of its own, as `=== junk: TITLE` or `=== good: TITLE`, "
    + "and indenting the line makes it text"
  expect run_command("training mail")
    == CommandResult { exit_code: 1, stderr: "rescore: {place}: {advice}\n" }
}

test "a hidden heading in the training mail is refused" with scenarios {
  (start, place) = each(
    ("=== junk: A\nwin cash=== good: B\n", "training:2"),
    ("=== junk: A\nwin cash\n== good: B\n", "training:3"),
  )
  training = "{start}lunch friday noon\n=== good: C\nhello\n"
  mail = "=== good: Q\nlunch friday noon\n"
  with_files(training, mail, () => expect_hidden_heading(place))
}

test "a hidden heading in the mail to rescore is refused, even in a title" with scenarios {
  (mail, place) = each(
    ("=== good: Q\r\nlunch\r\n\r\n====JUNK \r\nwin\r\n", "mail:4"),
    ("=== good: Q=== junk: R\nwin\n", "mail:1"),
  )
  with_files(small_training, mail, () => expect_hidden_heading(place))
}

test "other lines with equals signs, and indented ones, are text" with scenarios {
  training = "=== junk: A\nwin cash\n=== good: B\nlunch friday noon\n"
  mail = "=== good: Notes\n== Agenda ==\n==== good news ====\nstatus = good\n======\n"
    + " if mood == good:\n\t==== junk: quoted\nlunch\n"
  expected = """
    #  label  old    new     new score  title
    1  good   inbox  unsure     0.2500  Notes

    == Changed folders ==

    #1 Notes (good): inbox -> unsure
      inbox -> unsure  rare words are tempered: lunch
      new clues        lunch 0.2500

    """
  with_files(training, mail, () => {
    result = run_command("training mail")
    expect result.exit_code == 0 and result.stdout.starts_with(expected)
  })
}

test "a title can't send commands to the terminal" with scenarios {
  mail = "=== good: a\x1b[2Jb\nsay hi to Ann\n"
  with_files(small_training, mail, () => {
    output = run_command("training mail").stdout
    expect output.contains("a\u{fffd}[2Jb") and not output.has(0x1b)
  })
}

test "a reader that goes away ends the tool with 141" with scenarios {
  with_files(small_training, "", () => {
    process = start_command("training mail")
    process.close_output()
    expect process.wait_for_exit(1m) == 141
  })
}

test "a higher threshold has its own ties, steps and marks" with scenarios {
  training = training_file(junk: 10, good: 10, words: [
    seen("cash", junk: 9),
    seen("prize", junk: 4),
    seen("free", junk: 2),
    seen("win", junk: 1),
    seen("ant", junk: 4, good: 1),
    seen("bee", junk: 4, good: 6),
    seen("cat", junk: 8, good: 1),
    seen("dog", junk: 10, good: 6),
  ])
  mail = "=== junk: On it\ncash\n=== junk: On the old one\nprize\n=== junk: Between\nfree win\n"
    + "=== junk: Just above\nant bee cat dog\n"
  expected = """
    Settings: --clues 15 --junk-above 0.9500

    #  label  old   new     new score  title
    1  junk   junk  unsure     0.9500  On it
    2  junk   junk  unsure     0.9000  On the old one
    3  junk   junk  unsure     0.9375  Between
    4  junk   junk  junk      >0.9500  Just above

    == Changed folders ==

    #1 On it (junk): junk -> unsure
      junk -> unsure  a score exactly on the junk threshold is no longer junk
      new clues       cash 0.9500

    #2 On the old one (junk): junk -> unsure
      junk -> unsure  the junk threshold is now 0.9500
      new clues       prize 0.9000

    #3 Between (junk): junk -> unsure
      junk -> unsure  the junk threshold is now 0.9500
      new clues       free 0.8333, win 0.7500
    """
  with_files(training, mail, () => {
    expect run_command("--junk-above 0.95 training mail")
      == CommandResult { stdout: with_totals(expected) }
  })
}

fn leaning_training() -> Text {
  training_file(junk: 10, good: 10, words: [
    seen("free", junk: 3, good: 1),
    seen("the", junk: 10, good: 10),
    seen("prize", junk: 4),
  ])
}

test "the lowest threshold junks what leans that way, but not what's even or unknown"
    with scenarios {
  mail = "=== junk: Leaning\nfree\n=== good: Even\nthe\n=== good: Strange\nzebra\n"
    + "=== junk: Point nine\nprize\n"
  expected = """
    Settings: --clues 15 --junk-above 0.5000

    #  label  old     new     new score  title
    1  junk   unsure  junk       0.7000  Leaning
    2  good   unsure  unsure     0.5000  Even
    3  good   unsure  unsure     0.5000  Strange
    4  junk   junk    junk       0.9000  Point nine

    == Changed folders ==

    #1 Leaning (junk): unsure -> junk
      unsure -> junk  the junk threshold is now 0.5000
      new clues       free 0.7000
    """
  with_files(leaning_training(), mail, () => {
    expect run_command("--junk-above 0.5 training mail")
      == CommandResult { stdout: with_totals(expected) }
  })
}

test "balance tempers the words of the larger pile" with scenarios {
  training = training_file(junk: 8, good: 2, words: [
    seen("cash", junk: 8),
    seen("prize", junk: 6),
    seen("garden", junk: 2),
    seen("hose", junk: 3),
    seen("lunch", junk: 1, good: 2),
    seen("the", junk: 8, good: 2),
  ])
  mail = "=== good: Garden\nthe garden\n=== good: Hose\ngarden hose\n=== junk: Prize\ncash prize\n"
    + "=== good: Lunch\nlunch\n"
  expected = """
    Settings: --balance --clues 15 --junk-above 0.9000

    #  label  old    new     new score  title
    1  good   junk   unsure     0.6667  Garden
    2  good   junk   unsure     0.8333  Hose
    3  junk   junk   junk       0.9524  Prize
    4  good   inbox  unsure     0.2308  Lunch

    == Changed folders ==

    #1 Garden (good): junk -> unsure
      junk -> unsure  rare words are tempered: garden
      new clues       garden 0.6667, the 0.5000

    #2 Hose (good): junk -> unsure
      junk -> unsure  rare words are tempered: garden, hose
      new clues       hose 0.7143, garden 0.6667

    #4 Lunch (good): inbox -> unsure
      inbox -> unsure  rare words are tempered: lunch
      new clues        lunch 0.2308
    """
  with_files(training, mail, () => {
    expect run_command("--balance training mail") == CommandResult { stdout: with_totals(expected) }
  })
}

test "fewer clues leave out the weaker words, and good mail wins a tie" with scenarios {
  training = training_file(junk: 10, good: 10, words: [
    seen("cash", junk: 9),
    seen("prize", junk: 4),
    seen("win", junk: 3),
    seen("free", junk: 2),
    seen("offer", junk: 10, good: 1),
    seen("the", junk: 10, good: 10),
    seen("ant", junk: 7, good: 2),
    seen("bee", junk: 9, good: 5),
    seen("lunch", good: 4),
  ])
  mail = "=== junk: Tie for second\ncash prize lunch win\n=== junk: Short\ncash prize\n"
  expected = """
    Settings: --clues 2 --junk-above 0.9000

    #  label  old   new     new score  title
    1  junk   junk  unsure     0.6786  Tie for second
    2  junk   junk  junk       0.9942  Short

    == Changed folders ==

    #1 Tie for second (junk): junk -> unsure
      junk -> unsure  equally strong clues lost the tie for a place: prize
      new clues       cash 0.9500, lunch 0.1000
    """
  with_files(training, mail, () => {
    expect run_command("--clues 2 training mail") == CommandResult { stdout: with_totals(expected) }
  })
}

test "clues that only lost a tie aren't called weaker" with scenarios {
  junk_words = List.filled_by(20, at => "j{at}")
  good_words = List.filled_by(15, at => "g{at}")
  rows = junk_words.map(word => seen(word, junk: 5)) + good_words.map(word => seen(word, good: 5))
  training = training_file(junk: 5, good: 5, words: rows)
  mail = "=== junk: Offer\n{(junk_words + good_words).join(" ")}\n"
  expected = """
    #  label  old   new    new score  title
    1  junk   junk  inbox    <0.0001  Offer

    == Changed folders ==

    #1 Offer (junk): junk -> inbox
      junk -> inbox  equally strong clues lost the tie for a place: j0, j1, j10, j11, j12 and 15 more
      new clues      g0 0.0833, g1 0.0833, g10 0.0833, g11 0.0833, g12 0.0833 and 10 more
    """
  with_files(training, mail, () => {
    expect run_command("training mail") == CommandResult { stdout: with_totals(expected) }
  })
}

test "weaker clues and tied clues each have a step, if they move the message" with scenarios {
  training = training_file(junk: 5, good: 5, words: [
    seen("cash", junk: 5),
    seen("prize", junk: 5),
    seen("free", junk: 2),
    seen("offer", junk: 2),
    seen("lunch", good: 5),
    seen("agenda", good: 5),
  ])
  mail = "=== junk: Both steps\ncash prize lunch agenda free offer\n"
    + "=== junk: Only weaker\ncash lunch free offer\n"
    + "=== junk: Only a tie\ncash prize lunch free offer\n"
  expected = """
    Settings: --clues 2 --junk-above 0.9000

    #  label  old   new     new score  title
    1  junk   junk  inbox      0.0082  Both steps
    2  junk   junk  unsure     0.5000  Only weaker
    3  junk   junk  unsure     0.5000  Only a tie

    == Changed folders ==

    #1 Both steps (junk): junk -> inbox
      junk -> unsure   weaker clues are left out: free, offer
      unsure -> inbox  equally strong clues lost the tie for a place: cash, prize
      new clues        agenda 0.0833, lunch 0.0833

    #2 Only weaker (junk): junk -> unsure
      junk -> unsure  weaker clues are left out: free, offer
      new clues       lunch 0.0833, cash 0.9167

    #3 Only a tie (junk): junk -> unsure
      junk -> unsure  equally strong clues lost the tie for a place: prize
      new clues       lunch 0.0833, cash 0.9167
    """
  with_files(training, mail, () => {
    expect run_command("--clues 2 training mail") == CommandResult { stdout: with_totals(expected) }
  })
}

test "a common word that got stronger isn't called rare and tempered" with scenarios {
  training = training_file(junk: 1000, good: 100, words: [
    seen("viagra", junk: 1000),
    seen("meeting", good: 100),
  ])
  mail = "=== good: Question\nviagra meeting\n"
  expected = """
    #  label  old     new   new score  title
    1  good   unsure  junk     0.9087  Question

    == Changed folders ==

    #1 Question (good): unsure -> junk
      unsure -> junk  chances are no longer kept between 0.01 and 0.99: viagra
      new clues       viagra 0.9995, meeting 0.0050
    """
  with_files(training, mail, () => {
    expect run_command("training mail") == CommandResult { stdout: with_totals(expected) }
  })
}

test "the limits are lifted after tempering, which leaves a chance that's on one alone"
    with scenarios {
  mail = "=== good: Both steps\nviagra casino lunch memo hose\n"
    + "=== junk: On the limit\nviagra casino pills cheap lunch memo notes diary\n"
    + "=== good: Toward the inbox\nmeeting cheap\n"
  var rows: List<Seen> = [
    seen("viagra", junk: 300),
    seen("casino", junk: 300),
    seen("pills", junk: 50),
    seen("cheap", junk: 49),
    seen("meeting", good: 300),
    seen("hose", good: 1),
  ]
  for word in "lunch memo notes diary".words() { rows.push(seen(word, good: 49)) }

  training = training_file(junk: 300, good: 300, words: rows)
  expected = """
    #  label  old     new    new score  title
    1  good   inbox   junk      0.9247  Both steps
    2  junk   unsure  junk      0.9741  On the limit
    3  good   unsure  inbox     0.1414  Toward the inbox

    == Changed folders ==

    #1 Both steps (good): inbox -> junk
      inbox -> unsure  rare words are tempered: hose
      unsure -> junk   chances are no longer kept between 0.01 and 0.99: casino, viagra
      new clues        casino 0.9983, viagra 0.9983, lunch 0.0100, memo 0.0100, hose 0.2500

    #2 On the limit (junk): unsure -> junk
      unsure -> junk  chances are no longer kept between 0.01 and 0.99: casino, viagra, pills
      new clues       casino 0.9983, viagra 0.9983, pills 0.9902, diary 0.0100, lunch 0.0100 and 3 more

    #3 Toward the inbox (good): unsure -> inbox
      unsure -> inbox  chances are no longer kept between 0.01 and 0.99: meeting
      new clues        meeting 0.0017, cheap 0.9900
    """
  with_files(training, mail, () => {
    expect run_command("training mail") == CommandResult { stdout: with_totals(expected) }
  })
}

test "with balance, it's the balanced chance that may be beyond a limit" with scenarios {
  var rows: List<Seen> = [seen("pills", junk: 147)]
  for word in "viagra casino bonus offer".words() { rows.push(seen(word, junk: 300)) }
  for word in "lunch memo notes diary agenda".words() { rows.push(seen(word, good: 49)) }

  training = training_file(junk: 300, good: 100, words: rows)
  mail = "=== junk: Balanced\n{rows.map(row => row.word).join(" ")}\n"
  expected = """
    Settings: --balance --clues 15 --junk-above 0.9000

    #  label  old     new   new score  title
    1  junk   unsure  junk     0.9444  Balanced

    == Changed folders ==

    #1 Balanced (junk): unsure -> junk
      unsure -> junk  chances are no longer kept between 0.01 and 0.99: bonus, casino, offer, viagra
      new clues       bonus 0.9950, casino 0.9950, offer 0.9950, viagra 0.9950, agenda 0.0100 and 5 more
    """
  with_files(training, mail, () => {
    expect run_command("--balance training mail") == CommandResult { stdout: with_totals(expected) }
  })
}

fn graded_training() -> Text {
  training_file(junk: 10, good: 10, words: [
    seen("cash", junk: 9),
    seen("prize", junk: 5),
    seen("win", junk: 4),
    seen("free", junk: 3, good: 1),
    seen("offer", junk: 3, good: 2),
    seen("the", junk: 10, good: 10),
    seen("garden", good: 1),
    seen("hose", good: 2),
    seen("lunch", good: 4),
    seen("mum", good: 9),
    seen("dad", good: 10),
  ])
}

test "a higher inbox threshold takes what's below it, and not what's on it" with scenarios {
  mail = "=== good: Below it\nthe offer\n=== good: On it\nfree\n"
    + "=== good: There and back\ngarden\n=== good: Even\nwin lunch\n"
    + "=== junk: Still junk\ncash\n"
  expected = """
    Settings: --clues 15 --junk-above 0.9000 --inbox-below 0.7000

    #  label  old     new     new score  title
    1  good   unsure  inbox      0.5833  Below it
    2  good   unsure  unsure     0.7000  On it
    3  good   inbox   inbox      0.2500  There and back
    4  good   unsure  inbox      0.5000  Even
    5  junk   junk    junk       0.9500  Still junk

    == Changed folders ==

    #1 Below it (good): unsure -> inbox
      unsure -> inbox  the inbox threshold is now 0.7000
      new clues        offer 0.5833, the 0.5000

    #4 Even (good): unsure -> inbox
      unsure -> inbox  the inbox threshold is now 0.7000
      new clues        lunch 0.1000, win 0.9000
    """
  with_files(graded_training(), mail, () => {
    expect run_command("--inbox-below 0.7 training mail")
      == CommandResult { stdout: with_totals(expected) }
  })
}

test "a lower inbox threshold leaves more mail unsure" with scenarios {
  mail = "=== good: Above it\nlunch\n=== good: On it\nmum\n=== good: Below it\ndad\n"
  expected = """
    Settings: --clues 15 --junk-above 0.9000 --inbox-below 0.0500

    #  label  old    new     new score  title
    1  good   inbox  unsure     0.1000  Above it
    2  good   inbox  unsure     0.0500  On it
    3  good   inbox  inbox      0.0455  Below it

    == Changed folders ==

    #1 Above it (good): inbox -> unsure
      inbox -> unsure  the inbox threshold is now 0.0500
      new clues        lunch 0.1000

    #2 On it (good): inbox -> unsure
      inbox -> unsure  the inbox threshold is now 0.0500
      new clues        mum 0.0500
    """
  with_files(graded_training(), mail, () => {
    expect run_command("--inbox-below 0.05 training mail")
      == CommandResult { stdout: with_totals(expected) }
  })
}

test "each threshold has its step, and scores and clues are marked near the inbox's"
    with scenarios {
  mail = "=== junk: Both thresholds\nprize\n=== junk: Between\ncash\n"
    + "=== junk: Above both\ncash prize\n"
  expected = """
    Settings: --clues 15 --junk-above 0.9900 --inbox-below 0.9167

    #  label  old   new     new score  title
    1  junk   junk  inbox     <0.9167  Both thresholds
    2  junk   junk  unsure     0.9500  Between
    3  junk   junk  junk       0.9952  Above both

    == Changed folders ==

    #1 Both thresholds (junk): junk -> inbox
      junk -> unsure   the junk threshold is now 0.9900
      unsure -> inbox  the inbox threshold is now 0.9167
      new clues        prize <0.9167

    #2 Between (junk): junk -> unsure
      junk -> unsure  the junk threshold is now 0.9900
      new clues       cash 0.9500
    """
  with_files(graded_training(), mail, () => {
    expect run_command("--inbox-below 0.9167 --junk-above 0.99 training mail")
      == CommandResult { stdout: with_totals(expected) }
  })
}

test "the inbox may end where junk begins" with scenarios {
  training = training_file(junk: 8, good: 4, words: [
    seen("win", junk: 8),
    seen("cash", junk: 8),
    seen("free", junk: 4),
    seen("lunch", good: 4),
  ])
  mail =
    "=== junk: On both\nwin\n=== junk: Below both\nfree\n" + "=== junk: Above both\nwin cash free\n"
  expected = """
    Settings: --balance --clues 2 --junk-above 0.9000 --inbox-below 0.9000

    #  label  old   new     new score  title
    1  junk   junk  unsure     0.9000  On both
    2  junk   junk  inbox      0.8333  Below both
    3  junk   junk  junk       0.9878  Above both

    == Changed folders ==

    #1 On both (junk): junk -> unsure
      junk -> unsure  a score exactly on the junk threshold is no longer junk
      new clues       win 0.9000

    #2 Below both (junk): junk -> inbox
      junk -> unsure   rare words are tempered: free
      unsure -> inbox  the inbox threshold is now 0.9000
      new clues        free 0.8333
    """
  with_files(training, mail, () => {
    expect run_command("--balance --clues 2 --inbox-below 0.9 training mail")
      == CommandResult { stdout: with_totals(expected) }
  })
}

test "an inbox threshold of 0.2 isn't among the settings that are shown" with scenarios {
  mail = "=== good: Garden\ngarden\n=== good: Hose\nhose\n"
  expected = """
    Settings: --clues 3 --junk-above 0.9000

    #  label  old    new     new score  title
    1  good   inbox  unsure     0.2500  Garden
    2  good   inbox  inbox      0.1667  Hose

    == Changed folders ==

    #1 Garden (good): inbox -> unsure
      inbox -> unsure  rare words are tempered: garden
      new clues        garden 0.2500
    """
  with_files(graded_training(), mail, () => {
    expect run_command("--inbox-below 0.20 --clues 3 training mail")
      == CommandResult { stdout: with_totals(expected) }
  })
}

test "a message with no known words stays unsure, wherever the inbox ends" with scenarios {
  inbox_below = each("0.5", "0.5001", "0.7", "0.9")
  mail = "=== junk: Empty\n=== junk: Strange\nch3ap v1agra p1lls n0w\n"
  expected = """
    #  label  old     new     new score  title
    1  junk   unsure  unsure     0.5000  Empty
    2  junk   inbox   unsure     0.5000  Strange

    == Changed folders ==

    #2 Strange (junk): inbox -> unsure
      inbox -> unsure  unknown words no longer count as good: ch3ap, n0w, p1lls, v1agra
      new clues        none

    """
  with_files(small_training, mail, () => {
    expect run_command("--inbox-below {inbox_below} training mail").stdout.contains(expected)
  })
}

test "settings that are the defaults leave the report as it was" with scenarios {
  options = each(
    "--junk-above 0.9",
    "--junk-above 0.9000",
    "--clues 15",
    "--clues 3 --clues 15",
    "--inbox-below 0.2",
    "--inbox-below 0.7 --inbox-below 0.2000",
  )
  with_files(sample_training, sample_mail, () => {
    expect run_command("{options} training mail")
      == CommandResult { stdout: sample_report.utf8_lossy() }
  })
}

fn expect_refused_value(option: Str, bad: Str, good: Str) {
  for command in [
    "{option} {bad} training mail",
    "{option}={bad} training mail",
    "{option}={bad} {option} {good} training mail",
    "training mail {option}",
  ] {
    result = run_command(command)
    expect result.exit_code == 2 and result.stdout == "" and result.stderr.contains(option)
  }
}

test "a bad or missing value is refused, by its option's name" with scenarios {
  with_files(small_training, "", () => {
    for bad in ["0.4999", "1", ".9", "0.90000", "-0.9", "x", ""] {
      expect_refused_value("--junk-above", bad, "0.9")
    }

    for bad in ["0", "201", "-1", "1.5", "1e2", "18446744073709551631", "x", ""] {
      expect_refused_value("--clues", bad, "200")
    }

    for bad in ["0.0", "0.0000", "0", "0.9001", "1", ".2", "0.20000", "-0.2", "x", ""] {
      expect_refused_value("--inbox-below", bad, "0.2")
    }
  })
}

test "the inbox can't end above the junk threshold, whichever is given first" with scenarios {
  options = each(
    "--inbox-below 0.7001 --junk-above 0.7",
    "--junk-above 0.7 --inbox-below 0.7001",
    "--junk-above 0.99 --inbox-below 0.95 --junk-above 0.9",
  )
  with_files(small_training, small_training, () => {
    expect run_command("{options} training mail") == CommandResult {
      exit_code: 2,
      stderr: "rescore: --inbox-below can't be above the junk threshold (see --help)\n",
    }
  })
}

// Five times as much junk as good mail to learn from, and junk that's padded with good words.
fn with_lopsided_mail(scene: fn()) {
  junk_words = List.filled_by(25, at => "j{10 + at}")
  good_words = List.filled_by(15, at => "g{10 + at}")
  var rows: List<Seen> = [
    seen("cash", junk: 20),
    seen("prize", junk: 15),
    seen("click", junk: 10),
    seen("lunch", good: 4),
  ]
  for word in "offer garden hose shed rake seeds".words() { rows.push(seen(word, junk: 2)) }
  rows += junk_words.map(word => seen(word, junk: 4)) + good_words.map(word => seen(word, good: 1))

  mail = "=== good: Garden\ngarden hose shed rake seeds\n=== good: Lunch\nlunch\n"
    + "=== junk: Click\ncash prize click\n=== junk: Offer\ncash prize offer\n=== junk: Cash\ncash\n"
    + "=== junk: Padded\n{(good_words + junk_words).join(" ")}\n"
  training = training_file(junk: 20, good: 4, words: rows)
  with_files(training, mail, scene)
}

test "a suggestion compares six rows, and names the first that's cheapest" with scenarios {
  expected = """
    balance  clues  junk above  good junked  junk missed  cost
    no          15      0.9999            0            2     2
    no          50      0.9999            0            2     2
    no         150      0.9999            0            2     2
    yes         15      0.9900            0            2     2
    yes         50      0.9900            0            1     1
    yes        150      0.9900            0            1     1

    Cost of the defaults: 10
    Suggested: --balance --clues 50 --junk-above 0.9900

    """
  with_lopsided_mail(() => {
    expect run_command("--suggest training mail") == CommandResult { stdout: expected }
  })
}

test "the suggested settings give the counts in their row" with scenarios {
  expected = """
    Settings: --balance --clues 50 --junk-above 0.9900

    #  label  old    new     new score  title
    1  good   junk   unsure     0.9497  Garden
    2  good   inbox  inbox      0.1000  Lunch
    3  junk   junk   junk       0.9968  Click
    4  junk   junk   junk       0.9913  Offer
    5  junk   junk   unsure     0.9000  Cash
    6  junk   junk   junk       0.9994  Padded

    == Changed folders ==

    #1 Garden (good): junk -> unsure
      junk -> unsure  the junk threshold is now 0.9900
      new clues       garden 0.6429, hose 0.6429, rake 0.6429, seeds 0.6429, shed 0.6429

    #5 Cash (junk): junk -> unsure
      junk -> unsure  the junk threshold is now 0.9900
      new clues       cash 0.9000
    """
  with_lopsided_mail(() => {
    expect run_command("--balance --clues 50 --junk-above 0.9900 training mail")
      == CommandResult { stdout: with_totals(expected) }
  })
}

test "a suggestion needs mail of both kinds" with scenarios {
  (mail, missing) =
    each(("=== good: Only good\nthe\n", "junk"), ("=== junk\n", "good"), ("", "junk"))
  with_files(leaning_training(), mail, () => {
    expect run_command("--suggest training mail") == CommandResult {
      exit_code: 1,
      stderr: "rescore: mail: there's no {missing} mail to try settings on\n",
    }
  })
}

test "a suggestion can't be given a setting, even its default" with scenarios {
  setting = each("--balance", "--clues 15", "--junk-above 0.9", "--inbox-below 0.2")
  with_files(small_training, small_training, () => {
    for options in ["--suggest {setting}", "{setting} --suggest"] {
      result = run_command("{options} training mail")
      expect result.exit_code == 2 and result.stdout == "" and result.stderr.contains("--suggest")
    }
  })
}

const own_mail = "=== junk: Offer\ncash prize\n=== junk: Again\ncash\n"
  + "=== good: Friday\nlunch agenda\n=== good: Monday\nlunch\n"

fn same_mail_refusal(training_name: Str, mail_name: Str) -> CommandResult {
  CommandResult {
    exit_code: 1,
    stderr: "rescore: {training_name} and {mail_name} hold the same mail, "
      + "so try settings on mail that wasn't used for training\n",
  }
}

test "a suggestion isn't tried on the training file, or on a copy of it" with scenarios {
  name = each("training", "mail")
  with_files(own_mail, own_mail, () => {
    expect run_command("--suggest training {name}") == same_mail_refusal("training", name)
  })
}

test "a suggestion is refused exactly when both files have the same bytes" (texts: List<(Bool, u8)>)
    with scenarios {
  drawn = texts
    .map(((is_junk, word)) => "=== {if is_junk { "junk" } else { "good" }}\nw{word}\n")
    .join("")
  training = drawn + own_mail
  mail = each(
    training,
    own_mail,
    own_mail + drawn,
    training + training,
    training + "\n",
    "\u{feff}" + training,
    training.replace("\n", "\r\n"),
    training.replace("Monday", "Sunday"),
  )
  with_files(training, mail, () => {
    result = run_command("--suggest training mail")
    if mail == training {
      expect result == same_mail_refusal("training", "mail")
    } else {
      expect result.exit_code == 0 and result.stderr == "" and result.stdout.contains("Suggested: ")
    }
  })
}

test "a mistake in a file is refused before it's noticed that both are the same" with scenarios {
  (mail, refusal) = each(
    ("", "mail: there's no junk mail to learn from"),
    ("=== junk\nwin\n", "mail: there's no good mail to learn from"),
    ("win\n", "mail:1: this text comes before the first heading, such as `=== junk: TITLE`"),
  )
  with_files(small_training, mail, () => {
    expect run_command("--suggest mail mail")
      == CommandResult { exit_code: 1, stderr: "rescore: {refusal}\n" }
    expect run_command("--suggest mail gone")
      == CommandResult { exit_code: 1, stderr: "rescore: {refusal}\n" }
  })
}

test "the report accepts one file as both" with scenarios {
  expected = """
    #  label  old    new     new score  title
    1  junk   junk   junk       0.9375  Offer
    2  junk   junk   unsure     0.8333  Again
    3  good   inbox  inbox      0.0625  Friday
    4  good   inbox  inbox      0.1667  Monday

    == Changed folders ==

    #2 Again (junk): junk -> unsure
      junk -> unsure  rare words are tempered: cash
      new clues       cash 0.8333
    """
  with_files(small_training, own_mail, () => {
    expect run_command("mail mail") == CommandResult { stdout: with_totals(expected) }
  })
}

test "README.md's mistake gets worse with training, but not with balance" with scenarios {
  (options, added, row) = each(
    ("", 0, "unsure     0.2500"),
    ("", 2, "inbox     0.1931"),
    ("--balance ", 0, "unsure     0.2500"),
    ("--balance ", 2, "unsure     0.2857"),
  )
  training =
    training_file(junk: 2000 + added, good: 100, words: [seen("invoice", junk: added, good: 1)])
  mail = "=== junk: Bill\ninvoice\n"
  with_files(training, mail, () => {
    expect run_command("{options}training mail").stdout.contains("  {row}  Bill\n")
  })
}

test "an invisible character hides a word, as README.md warns" with scenarios {
  hidden = each("\u{ad}", "\u{200b}")
  training = "=== junk\ncash prize claim\n=== good\nlunch\n"
  mail = "=== junk: Hidden\nca{hidden}sh pri{hidden}ze cla{hidden}im\n"
  with_files(training, mail, () => {
    output = run_command("training mail").stdout
    expect output.contains("unsure     0.5000  Hidden\n") and output.contains("  none\n")
  })
}
