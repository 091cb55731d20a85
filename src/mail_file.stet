// Reads labeled mail. A heading such as "=== junk: You have won" starts each message, and the lines
// up to the next heading are its text.
import ./mail { Label, Message }
import ./old_filter { OldFilter }

pub table Problem | message: Str {
  not_utf8        | "this isn't UTF-8"
  bad_heading     | "a heading has to be `=== junk: TITLE` or `=== good: TITLE`"
  no_heading      | "this text comes before the first heading, such as `=== junk: TITLE`"
}

pub data BadLine { number: Int, problem: Problem }

data Section { label: Label, title: Text, text: Text = "" }

const byte_order_mark = "\u{feff}"
const line_ends = ascii_set("\r\n")

pub fn parse(bytes: [u8]) -> List<Message> {
  var sections = List<Section>(), number = 0
  for raw_line in bytes.replace("\r\n", "\n").split_in(line_ends) {
    number += 1
    text = raw_line.utf8() else fail BadLine { number, problem: :not_utf8 }

    // Joining files leaves their marks in the middle, where one would hide a heading.
    line = text.replace(byte_order_mark, "")
    if heading_of(line) is some(heading) {
      sections.push(parse_heading(heading) else fail BadLine { number, problem: :bad_heading })
    } else if edit sections.last() is some(section) {
      section.text.add("{line}\n")
    } else if not line.is_blank() {
      fail BadLine { number, problem: :no_heading }
    }
  }

  sections.map(section => Message {
    label: section.label,
    title: section.title,
    words: OldFilter.split(section.text),
  })
}

// A misspelled heading still counts as one, so that it can't quietly join two messages. A rule made
// of equals signs doesn't.
fn heading_of(line: Str) -> Str? {
  rest = (try line.strip_prefix("===")).trim()
  if rest.is_empty() or rest.starts_with("=") { none } else { rest }
}

fn parse_heading(heading: Str) -> Section? {
  (label, title) = heading.cut(':')
  Section { label: try Label.from_name(label.trim()), title: (title else "").trim() }
}
