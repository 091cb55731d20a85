// Helpers that the other tests share.
import ./mail { Label, Message }
import ./odds { Odds }
import ./threshold { Threshold }
import ./training { Training }

pub fn threshold_at(ten_thousandths: Int) -> Threshold { Threshold { ten_thousandths } }

// Odds aren't kept in lowest terms, so two that differ may make the same score.
pub fn is_same_score(a: Odds, b: Odds) -> Bool { not a.is_above(b) and not b.is_above(a) }

pub fn words_of(text: Str) -> List<Text> { text.words().map(word => "{word}") }

pub fn message(label: Label, text: Str) -> Message {
  Message { label, title: "", words: words_of(text) }
}

// How many training messages of each kind have a word.
pub data Seen { word: Text, junk: Int, good: Int }

pub fn seen(word: Str, junk: Int = 0, good: Int = 0) -> Seen { Seen { word, junk, good } }

// Makes that many messages of each kind, in which each of the words is seen as often as it says.
fn messages_with(junk: Int, good: Int, words: [Seen]) -> List<Message> {
  var messages = List<Message>()
  for number in 0..junk {
    included = words.filter(row => row.junk > number).map(row => row.word)
    messages.push(Message { label: :junk, title: "", words: included })
  }

  for number in 0..good {
    included = words.filter(row => row.good > number).map(row => row.word)
    messages.push(Message { label: :good, title: "", words: included })
  }

  messages
}

pub fn training_with(junk: Int, good: Int, words: [Seen]) -> Training {
  Training(messages_with(junk, good, words))
}

pub fn training_file(junk: Int, good: Int, words: [Seen]) -> Text {
  messages = messages_with(junk, good, words)
  messages.map(mail => "=== {mail.label}\n{mail.words.join(" ")}\n").join("")
}
