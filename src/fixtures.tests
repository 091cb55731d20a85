// Helpers that the other tests share.
import ./mail { Label, Message }
import ./settings { InboxThreshold, JunkThreshold }
import ./training { Training }

pub fn threshold(ten_thousandths: Int) -> JunkThreshold { JunkThreshold { ten_thousandths } }

pub fn inbox_threshold(ten_thousandths: Int) -> InboxThreshold {
  InboxThreshold { ten_thousandths }
}

pub fn words_of(text: Str) -> List<Text> { text.words().map(word => "{word}") }

pub fn message(label: Label, text: Str) -> Message {
  Message { label, title: "", words: words_of(text) }
}

// Makes that many messages of each kind, in which each `(word, junk, good)` has those counts.
fn messages_with(junk: Int, good: Int, rows: [(Text, Int, Int)]) -> List<Message> {
  var messages = List<Message>()
  for number in 0..junk {
    words = rows.filter(row => row.1 > number).map(row => row.0)
    messages.push(Message { label: :junk, title: "", words })
  }

  for number in 0..good {
    words = rows.filter(row => row.2 > number).map(row => row.0)
    messages.push(Message { label: :good, title: "", words })
  }

  messages
}

pub fn training_with(junk: Int, good: Int, rows: [(Text, Int, Int)]) -> Training {
  Training(messages_with(junk, good, rows))
}

pub fn training_file(junk: Int, good: Int, rows: [(Text, Int, Int)]) -> Text {
  messages_with(junk, good, rows).map(mail => "=== {mail.label}\n{mail.words.join(" ")}\n").join("")
}
