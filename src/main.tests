// What the tests in command/ share. They run the real main, with the real C code, on a simulated
// machine.
import server/scenarios
import ./fixtures { seen, training_file }

pub const small_training =
  "=== junk\nwin cash\n=== junk\nwin\n=== good\nlunch\n=== good\nlunch soon\n"

pub const four_messages = "=== junk: Offer\ncash prize\n=== junk: Again\ncash\n"
  + "=== good: Friday\nlunch agenda\n=== good: Monday\nlunch\n"

pub const sample_training: [u8] = embed "../samples/training.txt"
pub const sample_mail: [u8] = embed "../samples/mail.txt"
pub const sample_report: [u8] = embed "../samples/report.txt"

pub fn leaning_training() -> Text {
  training_file(junk: 10, good: 10, words: [
    seen("free", junk: 3, good: 1),
    seen("the", junk: 10, good: 10),
    seen("prize", junk: 4),
  ])
}

// Runs the scene on a machine that has these two files, named "training" and "mail".
pub fn with_files(training: [u8], mail: [u8], scene: fn()) {
  scenarios.run(main, autostart: false, files: [("training", training), ("mail", mail)], scene)
}

// Ends a report with the totals that go with it. They're counted from the lines that the test
// expects, so they're checked as exactly as if it had written them out.
pub fn with_totals(report: Str) -> Text {
  lines = report.lines()
  messages = lines.filter_map(listed_message)
  var totals = "                       inbox  unsure  junk\n"
  for label in ["good", "junk"] {
    labeled = messages.filter(message => message.label == label)
    totals.add("{label} mail, old filter{tally(labeled.map(message => message.old_folder))}\n")
    totals.add("{label} mail, new filter{tally(labeled.map(message => message.new_folder))}\n")
  }

  changed = messages.count(message => message.old_folder != message.new_folder)
  vanished = lines.count(line => line.contains("  underflow: "))
  reordered = lines.count(line => line.starts_with("  word order  "))
  "{report}\n\n{totals}\nChanged folder: {changed} of {messages.size}\n"
    + "Old verdict came from vanishing products: {vanished}\n"
    + "Old verdict depended on word order: {reordered}\n"
}

data ListedMessage { label: Text, old_folder: Text, new_folder: Text }

// Reads a row of the report's first table.
fn listed_message(line: Str) -> ListedMessage? {
  [number, label, old_folder, new_folder, ..] = line.words().list() else return none
  if number.to_int() is none { none } else { ListedMessage { label, old_folder, new_folder } }
}

fn tally(folders: [Text]) -> Text {
  columns = ["inbox", "unsure", "junk"]
  columns.map(name => "{folders.count(folder => folder == name)}".pad_start(2 + name.size)).join("")
}
