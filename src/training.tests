import ./fixtures { message }

test "a word counts once for each message that has it" {
  training = Training([
    message(:junk, "win win cash"),
    message(:junk, "win lunch"),
    message(:good, "lunch lunch"),
  ])

  expect training.totals == Totals { junk: 2, good: 1 }
  expect training.counts_of("win") == Counts { junk: 2, good: 0 }
  expect training.counts_of("lunch") == Counts { junk: 1, good: 1 }
  expect training.counts_of("other") == Counts { junk: 0, good: 0 }
  expect training.knows("cash") and not training.knows("other")
}

test "training needs mail of both kinds" {
  expect Training([message(:good, "lunch")]) fails MissingLabel { label: :junk }
  expect Training([message(:junk, "win")]) fails MissingLabel { label: :good }
  expect Training([]) fails MissingLabel { .. }
}

type Word = win | cash | lunch  // With only three, words often repeat and are shared.

test "the counts match a plain count of the messages" (mail: List<(Label, List<Word>)>) {
  messages = [message(:junk, ""), message(:good, "")]
    + mail.map(((label, words)) => message(label, words.map(word => word.name).join(" ")))
  training = Training(messages)
  junk = mail.filter(((label, _)) => label == :junk).map(((_, words)) => words)
  good = mail.filter(((label, _)) => label == :good).map(((_, words)) => words)
  expect training.totals == Totals { junk: junk.size + 1, good: good.size + 1 }
  for word in Word.all {
    expect training.counts_of(word.name) == Counts {
      junk: junk.count(words => words.has(word)),
      good: good.count(words => words.has(word)),
    }
  }
}
