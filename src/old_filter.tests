// These tests call the real C code.

test "words are split at spaces and punctuation, and put in lower case" {
  expect OldFilter.split("WIN $500 now,now!\nDon't") == ["win", "$500", "now", "now", "don", "t"]
  expect OldFilter.split("one\0two") == ["one", "two"]
  expect OldFilter.split("").is_empty()
  expect OldFilter.split(" -- ").is_empty()
}

test "other alphabets make words, and typographic punctuation doesn't" {
  expect OldFilter.split("“café”—«привет»\u{a0}€5") == ["café", "привет", "€5"]
}

test "a word can be any length" {
  long = "a".repeat(100_000)
  expect OldFilter.split("{long} b") == [long, "b"]
}

test "a text's words don't depend on what's beside it" (first: Text, second: Text) {
  expect OldFilter.split("{first} {second}") == OldFilter.split(first) + OldFilter.split(second)
}

test "splitting a word again leaves it alone" (text: Text) {
  for word in OldFilter.split(text) { expect OldFilter.split(word) == [word] }
}
