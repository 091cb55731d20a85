// The steps for how words are weighed, and the settings that change that: --balance and --clues.
import server/scenarios { CommandResult, run_command }
import /src/fixtures { Seen, seen, training_file }
import /src/main { sample_mail, sample_training, with_files, with_totals }

test "balance tempers the words of the larger pile" with scenarios {
  training = training_file(junk: 8, good: 2, words: [
    seen("cash", junk: 8),
    seen("prize", junk: 6),
    seen("garden", junk: 2),
    seen("hose", junk: 3),
    seen("lunch", junk: 1, good: 2),
    seen("the", junk: 8, good: 2),
  ])
  mail = "=== good: Garden\nthe garden\n=== good: Hose\ngarden hose\n=== junk: Prize\ncash prize\n"
    + "=== good: Lunch\nlunch\n"
  expected = """
    Settings: --balance --clues 15 --junk-above 0.9000

    #  label  old    new     new score  title
    1  good   junk   unsure     0.6667  Garden
    2  good   junk   unsure     0.8333  Hose
    3  junk   junk   junk       0.9524  Prize
    4  good   inbox  unsure     0.2308  Lunch

    == Changed folders ==

    #1 Garden (good): junk -> unsure
      junk -> unsure  rare words are tempered: garden
      new clues       garden 0.6667, the 0.5000

    #2 Hose (good): junk -> unsure
      junk -> unsure  rare words are tempered: garden, hose
      new clues       hose 0.7143, garden 0.6667

    #4 Lunch (good): inbox -> unsure
      inbox -> unsure  rare words are tempered: lunch
      new clues        lunch 0.2308
    """
  with_files(training, mail, () => {
    expect run_command("--balance training mail") == CommandResult { stdout: with_totals(expected) }
  })
}

test "README.md's mistake gets worse with training, but not with balance" with scenarios {
  (options, added, row) = each(
    ("", 0, "unsure     0.2500"),
    ("", 2, "inbox     0.1931"),
    ("--balance ", 0, "unsure     0.2500"),
    ("--balance ", 2, "unsure     0.2857"),
  )
  training =
    training_file(junk: 2000 + added, good: 100, words: [seen("invoice", junk: added, good: 1)])
  mail = "=== junk: Bill\ninvoice\n"
  with_files(training, mail, () => {
    expect run_command("{options}training mail").stdout.contains("  {row}  Bill\n")
  })
}

test "a copy of the training mail counts again, as README.md warns" with scenarios {
  with_files(concat([sample_training, sample_training]), sample_mail, () => {
    expect run_command("training mail").stdout.contains("  junk       0.9444  Raffle\n")
  })
}

test "a common word that got stronger isn't called rare and tempered" with scenarios {
  training = training_file(junk: 1000, good: 100, words: [
    seen("viagra", junk: 1000),
    seen("meeting", good: 100),
  ])
  mail = "=== good: Question\nviagra meeting\n"
  expected = """
    #  label  old     new   new score  title
    1  good   unsure  junk     0.9087  Question

    == Changed folders ==

    #1 Question (good): unsure -> junk
      unsure -> junk  chances are no longer kept between 0.01 and 0.99: viagra
      new clues       viagra 0.9995, meeting 0.0050
    """
  with_files(training, mail, () => {
    expect run_command("training mail") == CommandResult { stdout: with_totals(expected) }
  })
}

test "the limits are lifted after tempering, which leaves a chance that's on one alone"
    with scenarios {
  mail = "=== good: Both steps\nviagra casino lunch memo hose\n"
    + "=== junk: On the limit\nviagra casino pills cheap lunch memo notes diary\n"
    + "=== good: Toward the inbox\nmeeting cheap\n"
  var rows: List<Seen> = [
    seen("viagra", junk: 300),
    seen("casino", junk: 300),
    seen("pills", junk: 50),
    seen("cheap", junk: 49),
    seen("meeting", good: 300),
    seen("hose", good: 1),
  ]
  for word in "lunch memo notes diary".words() { rows.push(seen(word, good: 49)) }

  training = training_file(junk: 300, good: 300, words: rows)
  expected = """
    #  label  old     new    new score  title
    1  good   inbox   junk      0.9247  Both steps
    2  junk   unsure  junk      0.9741  On the limit
    3  good   unsure  inbox     0.1414  Toward the inbox

    == Changed folders ==

    #1 Both steps (good): inbox -> junk
      inbox -> unsure  rare words are tempered: hose
      unsure -> junk   chances are no longer kept between 0.01 and 0.99: casino, viagra
      new clues        casino 0.9983, viagra 0.9983, lunch 0.0100, memo 0.0100, hose 0.2500

    #2 On the limit (junk): unsure -> junk
      unsure -> junk  chances are no longer kept between 0.01 and 0.99: casino, viagra, pills
      new clues       casino 0.9983, viagra 0.9983, pills 0.9902, diary 0.0100, lunch 0.0100 and 3 more

    #3 Toward the inbox (good): unsure -> inbox
      unsure -> inbox  chances are no longer kept between 0.01 and 0.99: meeting
      new clues        meeting 0.0017, cheap 0.9900
    """
  with_files(training, mail, () => {
    expect run_command("training mail") == CommandResult { stdout: with_totals(expected) }
  })
}

test "with balance, it's the balanced chance that may be beyond a limit" with scenarios {
  var rows: List<Seen> = [seen("pills", junk: 147)]
  for word in "viagra casino bonus offer".words() { rows.push(seen(word, junk: 300)) }
  for word in "lunch memo notes diary agenda".words() { rows.push(seen(word, good: 49)) }

  training = training_file(junk: 300, good: 100, words: rows)
  mail = "=== junk: Balanced\n{rows.map(row => row.word).join(" ")}\n"
  expected = """
    Settings: --balance --clues 15 --junk-above 0.9000

    #  label  old     new   new score  title
    1  junk   unsure  junk     0.9444  Balanced

    == Changed folders ==

    #1 Balanced (junk): unsure -> junk
      unsure -> junk  chances are no longer kept between 0.01 and 0.99: bonus, casino, offer, viagra
      new clues       bonus 0.9950, casino 0.9950, offer 0.9950, viagra 0.9950, agenda 0.0100 and 5 more
    """
  with_files(training, mail, () => {
    expect run_command("--balance training mail") == CommandResult { stdout: with_totals(expected) }
  })
}

test "fewer clues leave out the weaker words, and good mail wins a tie" with scenarios {
  training = training_file(junk: 10, good: 10, words: [
    seen("cash", junk: 9),
    seen("prize", junk: 4),
    seen("win", junk: 3),
    seen("free", junk: 2),
    seen("offer", junk: 10, good: 1),
    seen("the", junk: 10, good: 10),
    seen("ant", junk: 7, good: 2),
    seen("bee", junk: 9, good: 5),
    seen("lunch", good: 4),
  ])
  mail = "=== junk: Tie for second\ncash prize lunch win\n=== junk: Short\ncash prize\n"
  expected = """
    Settings: --clues 2 --junk-above 0.9000

    #  label  old   new     new score  title
    1  junk   junk  unsure     0.6786  Tie for second
    2  junk   junk  junk       0.9942  Short

    == Changed folders ==

    #1 Tie for second (junk): junk -> unsure
      junk -> unsure  equally strong clues lost the tie for a place: prize
      new clues       cash 0.9500, lunch 0.1000
    """
  with_files(training, mail, () => {
    expect run_command("--clues 2 training mail") == CommandResult { stdout: with_totals(expected) }
  })
}

test "clues that only lost a tie aren't called weaker" with scenarios {
  junk_words = List.filled_by(20, at => "j{at}")
  good_words = List.filled_by(15, at => "g{at}")
  rows = junk_words.map(word => seen(word, junk: 5)) + good_words.map(word => seen(word, good: 5))
  training = training_file(junk: 5, good: 5, words: rows)
  mail = "=== junk: Offer\n{(junk_words + good_words).join(" ")}\n"
  expected = """
    #  label  old   new    new score  title
    1  junk   junk  inbox    <0.0001  Offer

    == Changed folders ==

    #1 Offer (junk): junk -> inbox
      junk -> inbox  equally strong clues lost the tie for a place: j0, j1, j10, j11, j12 and 15 more
      new clues      g0 0.0833, g1 0.0833, g10 0.0833, g11 0.0833, g12 0.0833 and 10 more
    """
  with_files(training, mail, () => {
    expect run_command("training mail") == CommandResult { stdout: with_totals(expected) }
  })
}

test "weaker clues and tied clues each have a step, if they move the message" with scenarios {
  training = training_file(junk: 5, good: 5, words: [
    seen("cash", junk: 5),
    seen("prize", junk: 5),
    seen("free", junk: 2),
    seen("offer", junk: 2),
    seen("lunch", good: 5),
    seen("agenda", good: 5),
  ])
  mail = "=== junk: Both steps\ncash prize lunch agenda free offer\n"
    + "=== junk: Only weaker\ncash lunch free offer\n"
    + "=== junk: Only a tie\ncash prize lunch free offer\n"
  expected = """
    Settings: --clues 2 --junk-above 0.9000

    #  label  old   new     new score  title
    1  junk   junk  inbox      0.0082  Both steps
    2  junk   junk  unsure     0.5000  Only weaker
    3  junk   junk  unsure     0.5000  Only a tie

    == Changed folders ==

    #1 Both steps (junk): junk -> inbox
      junk -> unsure   weaker clues are left out: free, offer
      unsure -> inbox  equally strong clues lost the tie for a place: cash, prize
      new clues        agenda 0.0833, lunch 0.0833

    #2 Only weaker (junk): junk -> unsure
      junk -> unsure  weaker clues are left out: free, offer
      new clues       lunch 0.0833, cash 0.9167

    #3 Only a tie (junk): junk -> unsure
      junk -> unsure  equally strong clues lost the tie for a place: prize
      new clues       lunch 0.0833, cash 0.9167
    """
  with_files(training, mail, () => {
    expect run_command("--clues 2 training mail") == CommandResult { stdout: with_totals(expected) }
  })
}
