// Old verdicts that came from vanishing products, rounding or word order.
import server/scenarios { CommandResult, run_command }
import /src/fixtures { seen, training_file }
import /src/main { small_training, with_files, with_totals }

// The old formula gives "bee cat ant" exactly 1 to 4, but the floats come out just below that.
fn borderline_training() -> Text {
  training_file(junk: 10, good: 10, words: [
    seen("the", junk: 10, good: 10),
    seen("ant", junk: 1, good: 2),
    seen("bee", junk: 1, good: 8),
    seen("cat", junk: 4, good: 1),
  ])
}

fn padded(title: Str, padding: Int) -> Text {
  "=== good: {title}\nbee cat ant{" the".repeat(padding)}\n"
}

test "a verdict from vanishing products is reported even if the folder stays" with scenarios {
  mail = "=== good: Long\n" + "blah ".repeat(300) + "lunch"
  expected = """
    == Same folder, but the old verdict was an accident ==

    #1 Long (good): inbox -> inbox
      inbox by luck  underflow: a product began to vanish at word 96 of 301, and in the end both did
      new clues      lunch 0.1667
    """
  with_files(small_training, mail, () => {
    output = run_command("training mail").stdout
    expect output.contains(expected) and output.contains("vanishing products: 1\n")
  })
}

test "a verdict from word order is reported even if the folder stays" with scenarios {
  training = "=== junk\nwin cash big prize\n=== good\nsoon\n"
  mail = "=== junk: Long\n" + "soon ".repeat(22) + "win cash big prize ".repeat(200)
  expected = """
    #1 Long (junk): junk -> junk
      junk by luck  underflow: a product began to vanish at word 19 of 822, and in the end both did
      word order    the old filter says inbox with its words reversed
    """
  with_files(training, mail, () => {
    output = run_command("training mail").stdout
    expect output.contains(expected) and output.contains("word order: 1\n")
  })
}

test "a message that reads the same backward is moved by sorting its words" with scenarios {
  training = training_file(junk: 10, good: 10, words: [
    seen("ad", junk: 9, good: 1),
    seen("note", junk: 1, good: 9),
  ])
  mail = "=== junk: Shorter\n{"ad ".repeat(100)}{"note ".repeat(40)}{"ad ".repeat(100)}\n"
    + "=== junk: Longer\n{"ad ".repeat(150)}{"note ".repeat(40)}{"ad ".repeat(150)}\n"
  expected = """
    #  label  old    new     new score  title
    1  junk   junk   unsure     0.5000  Shorter
    2  junk   inbox  unsure     0.5000  Longer

    == Changed folders ==

    #1 Shorter (junk): junk -> unsure
      junk by luck    underflow: a product began to vanish at word 38 of 240, and in the end both did
      junk -> unsure  repeated words count once: ad
      word order      the old filter says inbox with its junkiest words first
      new clues       note 0.1364, ad 0.8636

    #2 Longer (junk): inbox -> unsure
      inbox -> junk   underflow: a product began to vanish at word 38 of 340, and in the end both did
      junk -> unsure  repeated words count once: ad
      word order      the old filter says junk with its junkiest words last
      new clues       note 0.1364, ad 0.8636
    """
  with_files(training, mail, () => {
    expect run_command("training mail") == CommandResult { stdout: with_totals(expected) }
  })
}

test "a wrong folder from one vanished product is counted, and only one is blamed" with scenarios {
  training = training_file(junk: 10, good: 10, words: [
    seen("the", junk: 9, good: 9),
    seen("tea", junk: 2, good: 8),
  ])
  mail = "=== good: Long\n" + "the ".repeat(148) + "tea"
  expected = """
    #1 Long (good): inbox -> unsure
      inbox -> unsure  underflow: a product began to vanish at word 127 of 149
      new clues        tea 0.2273, the 0.5000
    """
  with_files(training, mail, () => {
    output = run_command("training mail").stdout
    expect output.contains(expected) and output.contains("vanishing products: 1\n")
  })
}

test "a verdict from rounding is reported as that, even if the folder stays" with scenarios {
  training = training_file(junk: 10, good: 10, words: [
    seen("cash", junk: 6, good: 1),
    seen("now", junk: 9, good: 6),
  ])
  mail = "=== junk: Close\ncash now"

  // The old formula gives exactly 9 to 1, but the floats come out just below that.
  expected = """
    == Same folder, but the old verdict was an accident ==

    #1 Close (junk): unsure -> unsure
      unsure -> junk  rounding: the floats landed on the wrong side of a threshold
      junk -> unsure  rare words are tempered: cash, now
      new clues       cash 0.8125, now 0.5938
    """
  with_files(training, mail, () => {
    output = run_command("training mail").stdout
    expect output.contains(expected) and output.contains("vanishing products: 0\n")
  })
}

test "underflow isn't blamed for what rounding did, however long the message" with scenarios {
  mail = padded("Short", 0) + padded("Long", 121) + padded("Longer", 150)
  expected = """
    #  label  old    new     new score  title
    1  good   inbox  unsure     0.2411  Short
    2  good   inbox  unsure     0.2411  Long
    3  good   inbox  unsure     0.2411  Longer

    == Changed folders ==

    #1 Short (good): inbox -> unsure
      inbox -> unsure  rounding: the floats landed on the wrong side of a threshold
      word order       the old filter says unsure with its words reversed
      new clues        bee 0.1500, cat 0.7500, ant 0.3750

    #2 Long (good): inbox -> unsure
      inbox -> unsure  rounding: the floats landed on the wrong side of a threshold
      word order       the old filter says unsure with its words reversed
      new clues        bee 0.1500, cat 0.7500, ant 0.3750, the 0.5000

    #3 Longer (good): inbox -> unsure
      inbox by luck    underflow: a product began to vanish at word 124 of 153, and in the end both did
      inbox -> unsure  rounding: the floats landed on the wrong side of a threshold
      new clues        bee 0.1500, cat 0.7500, ant 0.3750, the 0.5000
    """
  with_files(borderline_training(), mail, () => {
    expect run_command("training mail") == CommandResult { stdout: with_totals(expected) }
  })
}

test "underflow and rounding are both reported when one undoes the other" with scenarios {
  mail = padded("Two wrongs", 122)
  expected = """
    #  label  old     new     new score  title
    1  good   unsure  unsure     0.2411  Two wrongs

    == Same folder, but the old verdict was an accident ==

    #1 Two wrongs (good): unsure -> unsure
      unsure -> inbox  underflow: a product began to vanish at word 124 of 125
      inbox -> unsure  rounding: the floats landed on the wrong side of a threshold
      word order       the old filter says inbox with its words reversed
      new clues        bee 0.1500, cat 0.7500, ant 0.3750, the 0.5000
    """
  with_files(borderline_training(), mail, () => {
    expect run_command("training mail") == CommandResult { stdout: with_totals(expected) }
  })
}

test "underflow and rounding each get their own part of a move" with scenarios {
  training = training_file(junk: 10, good: 10, words: [
    seen("the", junk: 10, good: 10),
    seen("cash", junk: 6, good: 1),
    seen("prize", junk: 9, good: 6),
  ])
  mail = "=== junk: Both faults\ncash prize" + " the".repeat(160)
  expected = """
    #  label  old    new     new score  title
    1  junk   inbox  unsure     0.8636  Both faults

    == Changed folders ==

    #1 Both faults (junk): inbox -> unsure
      inbox -> unsure  underflow: a product began to vanish at word 124 of 162, and in the end both did
      unsure -> junk   rounding: the floats landed on the wrong side of a threshold
      junk -> unsure   rare words are tempered: cash, prize
      new clues        cash 0.8125, prize 0.5938, the 0.5000
    """
  with_files(training, mail, () => {
    expect run_command("training mail") == CommandResult { stdout: with_totals(expected) }
  })
}
