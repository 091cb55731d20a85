// What both filters learn from labeled mail.
import ./mail { Counts, Label, Message, Totals }

pub type Training { pub readonly totals: Totals, pub readonly counts: Map<Text, Counts> }

// No training message has this label, so no word has a rate for it.
pub data MissingLabel { label: Label }

const unseen = Counts { junk: 0, good: 0 }

// True if that many messages of each kind have the word, however often they repeat it.
spec fn are_counts_in(messages: [Message], word: Text, counts: Counts) -> Bool {
  counts.junk == messages.count(message => message.label == :junk and message.words.has(word))
    and counts.good == messages.count(message => message.label == :good and message.words.has(word))
}

pub fn Training.new(messages: [Message]) -> Training {
  spec junk_total = messages.count(message => message.label == :junk)
  spec good_total = messages.count(message => message.label == :good)

  // **Both labels.** Training is only refused for a label that no message has.
  claim succeeds == (junk_total > 0 and good_total > 0)
  claim if succeeds {
    result.totals.junk == junk_total and result.totals.good == good_total
  }

  // **Counts.** A word counts once for each message that has it.
  claim if succeeds {
    every word: Text { are_counts_in(messages, word, result.counts_of(word)) }
  }

  // **Known.** A word is known exactly when some training message has it.
  claim if succeeds {
    every word: Text {
      result.knows(word) == any message in messages { message.words.has(word) }
    }
  }

  junk = messages.count(message => message.label == :junk)
  good = messages.count(message => message.label == :good)
  if junk == 0 { fail MissingLabel { label: :junk } }
  if good == 0 { fail MissingLabel { label: :good } }

  var counts = Map<Text, Counts>()
  for at, message in messages {
    invariant every word: Text {
      are_counts_in(messages[..at], word, counts.get(word) else unseen)
    }

    distinct = Set.of(message.words)
    for word in distinct {
      invariant every other: Text {
        done = if distinct.has(other) and not _rest.has(other) { at + 1 } else { at }
        are_counts_in(messages[..done], other, counts.get(other) else unseen)
      }

      edit seen = counts.get_or_insert(word, unseen)
      match message.label {
        :junk => seen.junk += 1
        :good => seen.good += 1
      }
    }
  }

  Training { totals: Totals { junk, good }, counts }
}

pub fn Training.counts_of(self, word: Str) -> Counts { @counts.get(word) else unseen }

pub fn Training.knows(self, word: Str) -> Bool { @counts_of(word).is_known() }
