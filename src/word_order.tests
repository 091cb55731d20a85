import ./weighing { old_odds }

const totals = Totals { junk: 10, good: 10 }

fn junk_words(count: Size) -> List<Counts> { List.filled(count, Counts { junk: 9, good: 1 }) }
fn good_words(count: Size) -> List<Counts> { List.filled(count, Counts { junk: 1, good: 9 }) }

fn search(words: [Counts]) -> Reordering? {
  find_reordering(words, totals, OldFilter.score(words, totals).folder)
}

test "order isn't blamed when it makes no difference" {
  expect search([]) is none
  expect search(junk_words(5) + good_words(2)) is none
  expect search(junk_words(500) + good_words(500)) is none
}

test "reversing a message can move it" {
  expect search(good_words(40) + junk_words(200)) == Reordering { order: :reversed, folder: :inbox }
}

test "a message that reads the same backward can still be moved by sorting it" {
  expect search(junk_words(100) + good_words(40) + junk_words(100))
    == Reordering { order: :junkiest_first, folder: :inbox }
  expect search(junk_words(150) + good_words(40) + junk_words(150))
    == Reordering { order: :junkiest_last, folder: :junk }
}

test "the sorted orders go by the old filter's odds, for known and unknown words" {
  uneven = Totals { junk: 5, good: 7 }
  var words = List<Counts>()
  for junk in 0..=uneven.junk {
    for good in 0..=uneven.good { words.push(Counts { junk, good }) }
  }

  falling = arranged(words, uneven, :junkiest_first).map(counts => old_odds(counts, uneven))
  rising = arranged(words, uneven, :junkiest_last).map(counts => old_odds(counts, uneven))
  for at in 1..words.size {
    expect not falling[at].is_above(falling[at - 1])
    expect not rising[at - 1].is_above(rising[at])
  }
}
