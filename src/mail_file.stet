// Reads labeled mail. A heading such as "=== junk: You have won" starts each message, and the lines
// up to the next heading are its text.
import ./mail { Label, Message }
import ./old_filter { OldFilter }

pub table Problem | message: Str {
  not_utf8        | "this isn't UTF-8"
  bad_heading     | "a heading has to be `=== junk: TITLE` or `=== good: TITLE`"
  hidden_heading  | hidden_heading_advice
  no_heading      | "this text comes before the first heading, such as `=== junk: TITLE`"
}

const hidden_heading_advice = "a heading needs a line of its own, as `=== junk: TITLE` or "
  + "`=== good: TITLE`, and indenting the line makes it text"

pub data BadLine { number: Int, problem: Problem }

data Section { label: Label, title: Text, text: Text = "" }

const byte_order_mark = "\u{feff}"
const line_ends = ascii_set("\r\n")

pub fn parse(bytes: [u8]) -> List<Message> {
  var sections = List<Section>(), number = 0
  for raw_line in bytes.replace("\r\n", "\n").split_in(line_ends) {
    number += 1
    text = raw_line.utf8() else fail BadLine { number, problem: :not_utf8 }

    // Joining files leaves their marks in the middle, where one would hide a heading.
    line = text.replace(byte_order_mark, "")
    if hides_heading(line) { fail BadLine { number, problem: :hidden_heading } }
    if heading_of(line) is some(heading) {
      sections.push(parse_heading(heading) else fail BadLine { number, problem: :bad_heading })
    } else if edit sections.last() is some(section) {
      section.text.add("{line}\n")
    } else if not line.is_blank() {
      fail BadLine { number, problem: :no_heading }
    }
  }

  sections.map(section => Message {
    label: section.label,
    title: section.title,
    words: OldFilter.split(section.text),
  })
}

// A misspelled heading still counts as one, so that it can't quietly join two messages. A rule made
// of equals signs doesn't.
fn heading_of(line: Str) -> Str? {
  rest = (try line.strip_prefix("===")).trim()
  if rest.is_empty() or rest.starts_with("=") { none } else { rest }
}

fn parse_heading(heading: Str) -> Section? {
  (label, title) = heading.cut(':')
  Section { label: try Label.from_name(label.trim()), title: (title else "").trim() }
}

// True if the line has a heading that wouldn't start a message, because it's mistyped or comes
// after something else. An indented line is always text.
fn hides_heading(line: Str) -> Bool {
  if line.starts_with(" ") or line.starts_with("\t") { return false }
  if heading_of(line) is some(heading) and parse_heading(heading) is some(section) {
    return has_heading_shape(section.title)
  }

  has_heading_shape(line)
}

// Looks for two or more `=`, a label in any capitals, and then a colon or the end of the text.
fn has_heading_shape(text: Str) -> Bool {
  var rest = text
  loop {
    (_, some(after)) = rest.cut_text("==") else return false
    rest = after.trim_start_chars("=").trim_start()
    if Label.all.any(label => starts_with_label(rest, label)) { return true }
  }
}

fn starts_with_label(text: Str, label: Label) -> Bool {
  word = text.first_bytes(label.name.size)
  rest = text[word.size..].trim_start()
  word.equals_no_case_ascii(label.name) and (rest.is_empty() or rest.starts_with(":"))
}
