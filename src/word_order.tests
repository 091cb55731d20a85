const totals = Totals { junk: 10, good: 10 }

fn junk_words(count: Size) -> List<Counts> { List.filled(count, Counts { junk: 9, good: 1 }) }
fn good_words(count: Size) -> List<Counts> { List.filled(count, Counts { junk: 1, good: 9 }) }

fn search(words: [Counts]) -> Reordering? {
  find_reordering(words, totals, OldFilter.score(words, totals).folder)
}

test "order isn't blamed when it makes no difference" {
  expect search([]) is none
  expect search(junk_words(5) + good_words(2)) is none
  expect search(junk_words(500) + good_words(500)) is none
}

test "reversing a message can move it" {
  expect search(good_words(40) + junk_words(200)) == Reordering { order: :reversed, folder: :inbox }
}

test "a message that reads the same backward can still be moved by sorting it" {
  expect search(junk_words(100) + good_words(40) + junk_words(100))
    == Reordering { order: :junkiest_first, folder: :inbox }
  expect search(junk_words(150) + good_words(40) + junk_words(150))
    == Reordering { order: :junkiest_last, folder: :junk }
}
