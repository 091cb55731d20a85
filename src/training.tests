import ./fixtures { message }

test "a word counts once for each message that has it" {
  training = Training([
    message(:junk, "win win cash"),
    message(:junk, "win lunch"),
    message(:good, "lunch lunch"),
  ])

  expect training.totals == Totals { junk: 2, good: 1 }
  expect training.counts_of("win") == Counts { junk: 2, good: 0 }
  expect training.counts_of("lunch") == Counts { junk: 1, good: 1 }
  expect training.counts_of("other") == Counts { junk: 0, good: 0 }
  expect training.knows("cash") and not training.knows("other")
}

test "training needs mail of both kinds" {
  expect Training([message(:good, "lunch")]) fails MissingLabel { label: :junk }
  expect Training([message(:junk, "win")]) fails MissingLabel { label: :good }
  expect Training([]) fails MissingLabel { .. }
}
