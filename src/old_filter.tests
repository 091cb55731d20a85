// These tests call the real C code.

test "words are split at spaces and punctuation, and put in lower case" {
  expect OldFilter.split("WIN $500 now,now!\nDon't") == ["win", "$500", "now", "now", "don", "t"]
  expect OldFilter.split("one\0two") == ["one", "two"]
  expect OldFilter.split("").is_empty()
  expect OldFilter.split(" -- ").is_empty()
}

test "other alphabets make words, and typographic punctuation doesn't" {
  expect OldFilter.split("“café”—«привет»\u{a0}€5") == ["café", "привет", "€5"]
}

// The rule for words, as NOTES.md gives it.
fn is_word_char(char: Char) -> Bool {
  match char {
    'a'..='z' | 'A'..='Z' | '0'..='9' | '$' => true
    '\0'..='\u{bf}' | '\u{2000}'..='\u{207f}' => false
    else => true
  }
}

fn plain_split(text: Str) -> List<Text> {
  var words = List<Text>(), word = ""
  for char in "{text} ".chars {
    if is_word_char(char) {
      word.push_char(char.lower_ascii())
    } else if not word.is_empty() {
      words.push(replace(edit word, ""))
    }
  }

  words
}

test "every character there is, between two letters, is split by the rule" {
  // Each call crosses to another process, so the characters go in blocks.
  for block in 0..0x110000 by 0x1000 {
    var text = ""
    for number in block..block + 0x1000 {
      if Char.of(u32(number)) is some(char) { text.add("a{char}b ") }
    }

    expect OldFilter.split(text) == plain_split(text)
  }
}

test "a separator of any length can start or end a text" {
  gap = each("-", "\u{80}", "\u{bf}", "\u{2000}", "\u{207f}")
  expect OldFilter.split("{gap}a{gap}") == ["a"]
}

test "any text is split by the rule" (text: Text) {
  expect OldFilter.split(text) == plain_split(text)
}

test "a word can be any length" {
  long = "a".repeat(100_000)
  expect OldFilter.split("{long} b") == [long, "b"]
}

test "a text's words don't depend on what's beside it" (first: Text, second: Text) {
  expect OldFilter.split("{first} {second}") == OldFilter.split(first) + OldFilter.split(second)
}

test "splitting a word again leaves it alone" (text: Text) {
  for word in OldFilter.split(text) { expect OldFilter.split(word) == [word] }
}

const ten_of_each = Totals { junk: 10, good: 10 }
const junk_word = Counts { junk: 9, good: 1 }
const good_word = Counts { junk: 1, good: 9 }
const unknown_word = Counts { junk: 0, good: 0 }

fn old_folder(words: [Counts]) -> Folder { OldFilter.score(words, ten_of_each).folder }

test "short messages are filed by their words" {
  expect OldFilter.score([junk_word, junk_word], ten_of_each)
    == Verdict { folder: :junk, underflow: none }
  expect old_folder([good_word]) == :inbox
  expect old_folder([junk_word, good_word]) == :unsure
  expect old_folder([]) == :unsure
}

// The rest pin down the faults that the command has to find.
test "a score on the threshold is junk" { expect old_folder([junk_word]) == :junk }

test "unknown words lean toward the inbox" {
  expect old_folder(List.filled(3, unknown_word)) == :unsure
  expect old_folder(List.filled(4, unknown_word)) == :inbox
}

test "a long junk message vanishes into the inbox" {
  // 0.1 to the power 38 is the first that's too small for a float.
  expect OldFilter.score(List.filled(200, junk_word) + List.filled(40, good_word), ten_of_each)
    == Verdict {
      folder: :inbox,
      underflow: Underflow { position: 37, both_vanished: true, folder_without: :junk },
    }
}

test "the same words in another order stay junk, as one product sticks just above zero" {
  expect OldFilter.score(List.filled(40, good_word) + List.filled(200, junk_word), ten_of_each)
    == Verdict {
      folder: :junk,
      underflow: Underflow { position: 37, both_vanished: true, folder_without: :junk },
    }
}

test "one product can vanish while the other is sound" {
  expect OldFilter.score(List.filled(60, junk_word), ten_of_each) == Verdict {
    folder: :junk,
    underflow: Underflow { position: 37, both_vanished: false, folder_without: :junk },
  }
}

test "a product that's rounded to zero has vanished, even if a float could hold its true value" {
  even = Counts { junk: 5, good: 5 }
  words = List.filled(143, even) + List.filled(12, Counts { junk: 9, good: 3 }) + [even]
  expect OldFilter.score(words, ten_of_each) == Verdict {
    folder: :inbox,
    underflow: Underflow { position: 126, both_vanished: true, folder_without: :junk },
  }
}

test "a last word can lose precision by rounding a product up to the smallest full float" {
  counts: List<(Size, Size)> = [(1, 5), (3, 1), (1, 4), (5, 3)] + List.filled(120, (5, 5))
  expect OldFilter.score(counts.map(((junk, good)) => Counts { junk, good }), ten_of_each)
    == Verdict {
      folder: :unsure,
      underflow: Underflow { position: 123, both_vanished: false, folder_without: :inbox },
    }
}

test "without underflow, a product comes back however far it fell" {
  (first, second) = each((junk_word, good_word), (good_word, junk_word))
  (extra, folder) = each((0, Folder.unsure), (2, Folder.junk), (2_000, Folder.junk))
  words = List.filled(1_000, first) + List.filled(1_000, second)
  verdict = OldFilter.score(words + List.filled(extra, junk_word), ten_of_each)
  mirrored = OldFilter.score(words + List.filled(extra, good_word), ten_of_each)
  expect verdict.folder_without_underflow() == folder
  expect mirrored.folder_without_underflow() == if extra == 0 { :unsure } else { :inbox }
}

test "a chance beyond 0.01 or 0.99 is cut back, so two such words cancel" {
  totals = Totals { junk: 10_000, good: 10_000 }
  lopsided = [Counts { junk: 1, good: 10_000 }, Counts { junk: 100, good: 1 }]
  mirrored = lopsided.map(counts => Counts { junk: counts.good, good: counts.junk })
  expect OldFilter.score(lopsided, totals).folder == :unsure
  expect OldFilter.score(mirrored, totals).folder == :unsure
}
