test "each heading starts a message, and isn't one of its words" {
  expect parse("\n=== junk: Prize: claim it\nWIN\ncash!\n\n=== good\n=== good: Lunch\nnoon") == [
    Message { label: :junk, title: "Prize: claim it", words: ["win", "cash"] },
    Message { label: :good, title: "", words: [] },
    Message { label: :good, title: "Lunch", words: ["noon"] },
  ]

  expect parse("").is_empty()
}

test "spaces around a heading's label and title don't matter" {
  expect parse("===junk:A\n===  good  :  B  \n") == parse("=== junk: A\n=== good: B\n")
}

test "a line with only a wide space is accepted before the first heading" {
  expect parse("\u{3000}\n=== good\nlunch\n") == parse("=== good\nlunch\n")
}

test "a file from Windows reads the same" {
  expect parse("\u{feff}=== good: Lunch\r\nat\r\nnoon\r\n") == parse("=== good: Lunch\nat\nnoon\n")
}

test "two files that each begin with a byte order mark can be joined" {
  expect parse("\u{feff}=== junk: A\r\nwin\r\n\u{feff}=== good: B\r\nlunch\r\n") == [
    Message { label: :junk, title: "A", words: ["win"] },
    Message { label: :good, title: "B", words: ["lunch"] },
  ]
}

test "a file from an old Mac, whose lines end in CR, reads the same" {
  expect parse("=== junk: A\rwin\r=== good: B\rlunch\r")
    == parse("=== junk: A\nwin\n=== good: B\nlunch\n")
}

table LineEnd | text: Str {
  lf          | "\n"
  cr_lf       | "\r\n"
  cr          | "\r"
}

data Letter { label: Label, lines: List<u8> }
data SavedFile { has_mark: Bool, line_end: LineEnd, letters: List<Letter> }

test "files keep every message, however each was saved, when joined" (files: List<SavedFile>) {
  var joined = "", expected = List<Message>()
  for file in files {
    if file.has_mark { joined.add("\u{feff}") }
    for letter in file.letters {
      title = "Letter {expected.size}"
      joined.add("=== {letter.label}: {title}{file.line_end.text}")

      words = letter.lines.map(number => "w{number}")
      for word in words { joined.add("{word}{file.line_end.text}") }

      expected.push(Message { label: letter.label, title, words })
    }
  }

  expect parse(joined) == expected
}

// The ends of a file that has no last line end.
const last_lines: List<Text> = [
  "",
  "win",
  "win ",
  "a = b",
  "=",
  "==",
  "===",
  "======",
  "== Agenda ==",
  "\x0c",
  "\u{3000}",
  "\u{feff}",
  "=== good",
  "=== good:",
  "=== junk: A",
  "=== junk: A =",
]

test "two files that are accepted keep every message when joined, or are refused" {
  first = each("", "=== junk\nwin\n") + each(last_lines)
  second = each("", "\u{feff}", "\n", " \r\n")
    + each("", "===good", "=== junk \r", "===\t\x0cgood\x0c :B\nlunch", "=== good: B\n=== junk\n")
  apart = (parse(first) + parse(second)) catch _ { return }
  joined = parse(first + second) catch e {
    expect not first.is_empty() and not first.ends_with("\n")
    expect e.number == 1 + first.count("\n")
    return
  }

  expect joined == apart
}

// Counts the places where README.md's pattern for a hidden heading matches, by trying each one.
fn count_heading_shapes(line: Str) -> Int {
  spaces = ascii_set(" \t\x0c")
  var count = 0
  for at in 2..=line.size {
    if not line.bytes[..at].ends_with("==") { continue }
    rest = line.bytes[line.bytes.skip(at, spaces)..].lower_ascii()
    if not rest.starts_with("junk") and not rest.starts_with("good") { continue }
    end = rest.skip(4, spaces)
    if end == rest.size or rest[end] == ':' { count += 1 }
  }

  count
}

// A line may have the shape of a heading once if that starts a message, and otherwise never, unless
// it's indented. Only a line that begins like a heading can be refused for anything else.
fn expect_no_heading_hides_in(line: Str) {
  shapes = if line.starts_with(" ") or line.starts_with("\t") {
    0
  } else {
    count_heading_shapes(line)
  }

  messages = parse("=== good\n{line}\n") catch e {
    expect e.number == 2 and (shapes > 0 or line.starts_with("==="))
    return
  }

  expect messages.size - 1 == shapes
}

const pieces: List<Text> = ["=", "==", " ", "good", "JunK", ":", "é"]

test "no line of up to five pieces hides a heading, and other text is accepted" {
  var lines: List<Text> = [""]
  for _ in 0..5 {
    lines = lines.flat_map(line => pieces.map(piece => line + piece))
    for line in lines {
      expect_no_heading_hides_in(line)
      expect_no_heading_hides_in("=== junk:{line}")
    }
  }
}

test "a hidden heading has the same white space as a valid one" {
  gap = each("", " ", "\t", "\x0c", " \t ", "\x0b", "\0", "\u{a0}", "\u{3000}")
  expect_no_heading_hides_in(each("{gap}== good", "=={gap}good", "== good{gap}", "== good{gap}: A"))
  expect_no_heading_hides_in(each("==={gap}good", "=== good{gap}: A"))
}

test "every character there is reads the same alone on a line as beside others" {
  for block in 0..0x110000 by 0x1000 {
    chars = List.filled_by(0x1000, at => u32(block + at)).filter_map(number => Char.of(number))
    expect parse("=== good\n" + chars.map(char => "{char}\n").join(""))
      == parse("=== good\n" + chars.map(char => "{char} ").join(""))
  }
}

test "a rule of equals signs, or an indented heading, is text" {
  expect parse("=== good: A\n===\n======\n === junk: B\n")
    == [Message { label: :good, title: "A", words: ["junk", "b"] }]
}

test "a mistake is reported with its line" {
  expect parse("\nhello\n") fails BadLine { number: 2, problem: :no_heading }
  expect parse("=== good: A\n===spam: B\n") fails BadLine { number: 2, problem: :bad_heading }
  expect parse("== good: A\n") fails BadLine { number: 1, problem: :hidden_heading }
  expect parse("=== good\n=== JUNK\n") fails BadLine { number: 2, problem: :hidden_heading }
  expect parse("=== good\n=\u{feff}= junk") fails BadLine { number: 2, problem: :hidden_heading }
  expect parse(concat(["=== good: A\n\ncaf", [0xe9]])) fails BadLine {
    number: 3,
    problem: :not_utf8,
  }
}

test "each kind of line end counts as one line" {
  end = each(LineEnd.all).text
  expect parse("=== good: A{end}{end}=== spam{end}") fails BadLine {
    number: 3,
    problem: :bad_heading,
  }
}

test "a byte order mark is never part of a word" {
  expect parse("=== good\n\u{feff}at no\u{feff}on \u{feff}\n") == parse("=== good\nat noon\n")
}

test "damaged mail is read, or refused at the damage" (position: u8, byte: u8) {
  var bytes = copy "=== junk: A\nwin café\n=== good: B\nlunch\n".bytes
  at = Int(position) % bytes.size
  bytes[at] = byte
  damaged_line = 1 + bytes[..at].count(earlier => earlier == '\n')
  messages = parse(bytes) catch e {
    expect e.number == damaged_line or (byte is '\n' | '\r' and e.number == damaged_line + 1)
    return
  }

  expect 1 <= messages.size <= 2
}
