// Runs one message through both filters.
import ./mail { Folder, Label, Message }
import ./old_filter { OldFilter }
import ./score { Score }
import ./training { Training }

pub data Review { label: Label, title: Text, old_folder: Folder, score: Score }

pub fn Review.new(training: Training, message: Message) -> Review {
  counts = message.words.map(word => training.counts_of(word))
  Review {
    label: message.label,
    title: message.title,
    old_folder: OldFilter.score(counts, training.totals).folder,
    score: score.score(training, message.words),
  }
}

pub fn Review.is_changed(self) -> Bool { @old_folder != @score.folder() }
