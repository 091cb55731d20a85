// What both filters learn from labeled mail.
import ./mail { Counts, Label, Message, Totals }

pub type Training { pub readonly totals: Totals, pub readonly counts: Map<Text, Counts> }

// No training message has this label, so no word has a rate for it.
pub data MissingLabel { label: Label }

const unseen = Counts { junk: 0, good: 0 }

pub fn Training.new(messages: [Message]) -> Training {
  junk = messages.count(message => message.label == :junk)
  good = messages.count(message => message.label == :good)
  if junk == 0 { fail MissingLabel { label: :junk } }
  if good == 0 { fail MissingLabel { label: :good } }

  var counts = Map<Text, Counts>()
  for message in messages {
    for word in Set.of(message.words) {
      edit seen = counts.get_or_insert(word, unseen)
      match message.label {
        :junk => seen.junk += 1
        :good => seen.good += 1
      }
    }
  }

  Training { totals: Totals { junk, good }, counts }
}

pub fn Training.counts_of(self, word: Str) -> Counts { @counts.get(word) else unseen }

pub fn Training.knows(self, word: Str) -> Bool { @counts_of(word).is_known() }
