// Moving the thresholds, with --junk-above and --inbox-below.
import server/scenarios { CommandResult, run_command }
import /src/fixtures { seen, training_file }
import /src/main { leaning_training, small_training, with_files, with_totals }

fn graded_training() -> Text {
  training_file(junk: 10, good: 10, words: [
    seen("cash", junk: 9),
    seen("prize", junk: 5),
    seen("win", junk: 4),
    seen("free", junk: 3, good: 1),
    seen("offer", junk: 3, good: 2),
    seen("the", junk: 10, good: 10),
    seen("garden", good: 1),
    seen("hose", good: 2),
    seen("lunch", good: 4),
    seen("mum", good: 9),
    seen("dad", good: 10),
  ])
}

test "a higher junk threshold has its own steps, and scores are marked near it" with scenarios {
  training = training_file(junk: 10, good: 10, words: [
    seen("cash", junk: 9),
    seen("prize", junk: 4),
    seen("free", junk: 2),
    seen("win", junk: 1),
    seen("ant", junk: 4, good: 1),
    seen("bee", junk: 4, good: 6),
    seen("cat", junk: 8, good: 1),
    seen("dog", junk: 10, good: 6),
  ])
  mail = "=== junk: On it\ncash\n=== junk: On the old one\nprize\n=== junk: Between\nfree win\n"
    + "=== junk: Just above\nant bee cat dog\n"
  expected = """
    Settings: --clues 15 --junk-above 0.9500

    #  label  old   new     new score  title
    1  junk   junk  unsure     0.9500  On it
    2  junk   junk  unsure     0.9000  On the old one
    3  junk   junk  unsure     0.9375  Between
    4  junk   junk  junk      >0.9500  Just above

    == Changed folders ==

    #1 On it (junk): junk -> unsure
      junk -> unsure  a score exactly on the junk threshold is no longer junk
      new clues       cash 0.9500

    #2 On the old one (junk): junk -> unsure
      junk -> unsure  the junk threshold is now 0.9500
      new clues       prize 0.9000

    #3 Between (junk): junk -> unsure
      junk -> unsure  the junk threshold is now 0.9500
      new clues       free 0.8333, win 0.7500
    """
  with_files(training, mail, () => {
    expect run_command("--junk-above 0.95 training mail")
      == CommandResult { stdout: with_totals(expected) }
  })
}

test "the lowest junk threshold junks what leans that way, but not what's even or unknown"
    with scenarios {
  mail = "=== junk: Leaning\nfree\n=== good: Even\nthe\n=== good: Strange\nzebra\n"
    + "=== junk: Point nine\nprize\n"
  expected = """
    Settings: --clues 15 --junk-above 0.5000

    #  label  old     new     new score  title
    1  junk   unsure  junk       0.7000  Leaning
    2  good   unsure  unsure     0.5000  Even
    3  good   unsure  unsure     0.5000  Strange
    4  junk   junk    junk       0.9000  Point nine

    == Changed folders ==

    #1 Leaning (junk): unsure -> junk
      unsure -> junk  the junk threshold is now 0.5000
      new clues       free 0.7000
    """
  with_files(leaning_training(), mail, () => {
    expect run_command("--junk-above 0.5 training mail")
      == CommandResult { stdout: with_totals(expected) }
  })
}

test "a higher inbox threshold takes what's below it, and not what's on it" with scenarios {
  mail = "=== good: Below it\nthe offer\n=== good: On it\nfree\n"
    + "=== good: There and back\ngarden\n=== good: Even\nwin lunch\n"
    + "=== junk: Still junk\ncash\n"
  expected = """
    Settings: --clues 15 --junk-above 0.9000 --inbox-below 0.7000

    #  label  old     new     new score  title
    1  good   unsure  inbox      0.5833  Below it
    2  good   unsure  unsure     0.7000  On it
    3  good   inbox   inbox      0.2500  There and back
    4  good   unsure  inbox      0.5000  Even
    5  junk   junk    junk       0.9500  Still junk

    == Changed folders ==

    #1 Below it (good): unsure -> inbox
      unsure -> inbox  the inbox threshold is now 0.7000
      new clues        offer 0.5833, the 0.5000

    #4 Even (good): unsure -> inbox
      unsure -> inbox  the inbox threshold is now 0.7000
      new clues        lunch 0.1000, win 0.9000
    """
  with_files(graded_training(), mail, () => {
    expect run_command("--inbox-below 0.7 training mail")
      == CommandResult { stdout: with_totals(expected) }
  })
}

test "a lower inbox threshold leaves more mail unsure" with scenarios {
  mail = "=== good: Above it\nlunch\n=== good: On it\nmum\n=== good: Below it\ndad\n"
  expected = """
    Settings: --clues 15 --junk-above 0.9000 --inbox-below 0.0500

    #  label  old    new     new score  title
    1  good   inbox  unsure     0.1000  Above it
    2  good   inbox  unsure     0.0500  On it
    3  good   inbox  inbox      0.0455  Below it

    == Changed folders ==

    #1 Above it (good): inbox -> unsure
      inbox -> unsure  the inbox threshold is now 0.0500
      new clues        lunch 0.1000

    #2 On it (good): inbox -> unsure
      inbox -> unsure  the inbox threshold is now 0.0500
      new clues        mum 0.0500
    """
  with_files(graded_training(), mail, () => {
    expect run_command("--inbox-below 0.05 training mail")
      == CommandResult { stdout: with_totals(expected) }
  })
}

test "an inbox threshold of 0.2 isn't among the settings that are shown" with scenarios {
  mail = "=== good: Garden\ngarden\n=== good: Hose\nhose\n"
  expected = """
    Settings: --clues 3 --junk-above 0.9000

    #  label  old    new     new score  title
    1  good   inbox  unsure     0.2500  Garden
    2  good   inbox  inbox      0.1667  Hose

    == Changed folders ==

    #1 Garden (good): inbox -> unsure
      inbox -> unsure  rare words are tempered: garden
      new clues        garden 0.2500
    """
  with_files(graded_training(), mail, () => {
    expect run_command("--inbox-below 0.20 --clues 3 training mail")
      == CommandResult { stdout: with_totals(expected) }
  })
}

test "each threshold has its step, and scores and clues are marked near the inbox's"
    with scenarios {
  mail = "=== junk: Both thresholds\nprize\n=== junk: Between\ncash\n"
    + "=== junk: Above both\ncash prize\n"
  expected = """
    Settings: --clues 15 --junk-above 0.9900 --inbox-below 0.9167

    #  label  old   new     new score  title
    1  junk   junk  inbox     <0.9167  Both thresholds
    2  junk   junk  unsure     0.9500  Between
    3  junk   junk  junk       0.9952  Above both

    == Changed folders ==

    #1 Both thresholds (junk): junk -> inbox
      junk -> unsure   the junk threshold is now 0.9900
      unsure -> inbox  the inbox threshold is now 0.9167
      new clues        prize <0.9167

    #2 Between (junk): junk -> unsure
      junk -> unsure  the junk threshold is now 0.9900
      new clues       cash 0.9500
    """
  with_files(graded_training(), mail, () => {
    expect run_command("--inbox-below 0.9167 --junk-above 0.99 training mail")
      == CommandResult { stdout: with_totals(expected) }
  })
}

test "the inbox may end where junk begins" with scenarios {
  training = training_file(junk: 8, good: 4, words: [
    seen("win", junk: 8),
    seen("cash", junk: 8),
    seen("free", junk: 4),
    seen("lunch", good: 4),
  ])
  mail =
    "=== junk: On both\nwin\n=== junk: Below both\nfree\n" + "=== junk: Above both\nwin cash free\n"
  expected = """
    Settings: --balance --clues 2 --junk-above 0.9000 --inbox-below 0.9000

    #  label  old   new     new score  title
    1  junk   junk  unsure     0.9000  On both
    2  junk   junk  inbox      0.8333  Below both
    3  junk   junk  junk       0.9878  Above both

    == Changed folders ==

    #1 On both (junk): junk -> unsure
      junk -> unsure  a score exactly on the junk threshold is no longer junk
      new clues       win 0.9000

    #2 Below both (junk): junk -> inbox
      junk -> unsure   rare words are tempered: free
      unsure -> inbox  the inbox threshold is now 0.9000
      new clues        free 0.8333
    """
  with_files(training, mail, () => {
    expect run_command("--balance --clues 2 --inbox-below 0.9 training mail")
      == CommandResult { stdout: with_totals(expected) }
  })
}

test "a message with no known words stays unsure, wherever the inbox ends" with scenarios {
  inbox_below = each("0.5", "0.5001", "0.7", "0.9")
  mail = "=== junk: Empty\n=== junk: Strange\nch3ap v1agra p1lls n0w\n"
  expected = """
    #  label  old     new     new score  title
    1  junk   unsure  unsure     0.5000  Empty
    2  junk   inbox   unsure     0.5000  Strange

    == Changed folders ==

    #2 Strange (junk): inbox -> unsure
      inbox -> unsure  unknown words no longer count as good: ch3ap, n0w, p1lls, v1agra
      new clues        none

    """
  with_files(small_training, mail, () => {
    expect run_command("--inbox-below {inbox_below} training mail").stdout.contains(expected)
  })
}
