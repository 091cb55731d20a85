test "each heading starts a message, and isn't one of its words" {
  expect parse("\n=== junk: Prize: claim it\nWIN\ncash!\n\n=== good\n=== good: Lunch\nnoon") == [
    Message { label: :junk, title: "Prize: claim it", words: ["win", "cash"] },
    Message { label: :good, title: "", words: [] },
    Message { label: :good, title: "Lunch", words: ["noon"] },
  ]

  expect parse("").is_empty()
}

test "spaces around a heading's label and title don't matter" {
  expect parse("===junk:A\n===  good  :  B  \n") == parse("=== junk: A\n=== good: B\n")
}

test "a file from Windows reads the same" {
  expect parse("\u{feff}=== good: Lunch\r\nat\r\nnoon\r\n") == parse("=== good: Lunch\nat\nnoon\n")
}

test "two files that each begin with a byte order mark can be joined" {
  expect parse("\u{feff}=== junk: A\r\nwin\r\n\u{feff}=== good: B\r\nlunch\r\n") == [
    Message { label: :junk, title: "A", words: ["win"] },
    Message { label: :good, title: "B", words: ["lunch"] },
  ]
}

test "a file from an old Mac, whose lines end in CR, reads the same" {
  expect parse("=== junk: A\rwin\r=== good: B\rlunch\r")
    == parse("=== junk: A\nwin\n=== good: B\nlunch\n")
}

table LineEnd | text: Str {
  lf          | "\n"
  cr_lf       | "\r\n"
  cr          | "\r"
}

data Letter { label: Label, lines: List<u8> }
data SavedFile { has_mark: Bool, line_end: LineEnd, letters: List<Letter> }

test "files keep every message, however each was saved, when joined" (files: List<SavedFile>) {
  var joined = "", expected = List<Message>()
  for file in files {
    if file.has_mark { joined.add("\u{feff}") }
    for letter in file.letters {
      title = "Letter {expected.size}"
      joined.add("=== {letter.label}: {title}{file.line_end.text}")

      words = letter.lines.map(number => "w{number}")
      for word in words { joined.add("{word}{file.line_end.text}") }

      expected.push(Message { label: letter.label, title, words })
    }
  }

  expect parse(joined) == expected
}

test "every character there is reads the same alone on a line as beside others" {
  for block in 0..0x110000 by 0x1000 {
    chars = List.filled_by(0x1000, at => u32(block + at)).filter_map(number => Char.of(number))
    expect parse("=== good\n" + chars.map(char => "{char}\n").join(""))
      == parse("=== good\n" + chars.map(char => "{char} ").join(""))
  }
}

test "a rule of equals signs, or an indented heading, is text" {
  expect parse("=== good: A\n===\n======\n === junk: B\n")
    == [Message { label: :good, title: "A", words: ["junk", "b"] }]
}

test "a mistake is reported with its line" {
  expect parse("\nhello\n") fails BadLine { number: 2, problem: :no_heading }
  expect parse("=== good: A\n===spam: B\n") fails BadLine { number: 2, problem: :bad_heading }
  expect parse(concat(["=== good: A\n\ncaf", [0xe9]])) fails BadLine {
    number: 3,
    problem: :not_utf8,
  }
}

test "each kind of line end counts as one line" {
  end = each(LineEnd.all).text
  expect parse("=== good: A{end}{end}=== spam{end}") fails BadLine {
    number: 3,
    problem: :bad_heading,
  }
}

test "a byte order mark is never part of a word" {
  expect parse("=== good\n\u{feff}at no\u{feff}on \u{feff}\n") == parse("=== good\nat noon\n")
}

test "damaged mail is read, or refused at the damage" (position: u8, byte: u8) {
  var bytes = copy "=== junk: A\nwin café\n=== good: B\nlunch\n".bytes
  at = Int(position) % bytes.size
  bytes[at] = byte
  damaged_line = 1 + bytes[..at].count(earlier => earlier == '\n')
  messages = parse(bytes) catch e {
    expect e.number == damaged_line or (byte is '\n' | '\r' and e.number == damaged_line + 1)
    return
  }

  expect 1 <= messages.size <= 2
}
