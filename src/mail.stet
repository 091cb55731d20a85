// The terms that both filters share.

// Where a filter puts a message, from the lowest scores to the highest.
pub type Folder = inbox | unsure | junk

// What a message really is, as its owner says.
pub type Label = good | junk

pub data Message { label: Label, title: Text, words: List<Text> }

// How many training messages of each kind contain a word.
pub data Counts { junk: Size, good: Size }

// How many training messages of each kind there are. A word's rates are shares of these.
pub data Totals { junk: Size, good: Size } where junk > 0 and good > 0

pub fn Counts.is_known(self) -> Bool { @junk > 0 or @good > 0 }
