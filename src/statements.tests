import random

fn only(text: Str) -> Statement { split(text)[0] }

fn value(word: Str) -> Value { Value { line: 1, label: "x", word } }

test "blank lines and comments are skipped, but counted" {
  expect split("\u{feff}# notes\r\n\r\n  pipe\tA#1 \"Mill #2\"  # more\n")
    == [Statement { line: 3, keyword: "pipe", words: ["A#1", "Mill #2"] }]
}

test "an open quote or a character that can't be shown is refused" {
  expect split("\ntitle \"Mill") fails Mistake { line: 2, message: "a quote isn't closed" }
  expect split("title a{each("\u{1b}", "\u{202e}", "\u{ffff}")}b") fails Mistake { line: 1, .. }
}

// These are all that Unicode counts as the end of a line.
test "what follows a line break is a statement of its own, or is refused" {
  first = each("", "# note", "title A", "title A ", "title \"A\"", "cover 1 # note")
  line_break = each("\n", "\r\n", "\r", "\u{b}", "\u{c}", "\u{85}", "\u{2028}", "\u{2029}")
  statements = split("{first}{line_break}crossing Gas") catch _ {
    expect not line_break.ends_with("\n")
    return
  }

  expect statements.last()?.keyword == "crossing"
}

test "keys can come in any order" {
  var statement = only("crossing top under top -1.5 at 12")
  expect statement.next("a name").text() == "top"
  expect statement.required("at").distance() == 12_000
  expect statement.required("top").level() == -1500
  expect statement.optional("width") is none
  expect statement.has_flag("under")
  statement.finish()
}

fn read_keys(line: Str, keys: [Text]) -> List<Text>? {
  {
    var statement = only(line)
    _ = statement.has_flag("under")
    values = keys.map(key => statement.required(key).text())
    statement.finish()
    values
  } catch _ {
    none
  }
}

test "however words are jumbled, a key's value is the word written after it" (seed: u64) {
  keys: List<Text> = ["at", "top", "size"]
  var words = keys + ["1", "2", "3", "under"], rng = random.new(seed)
  rng.shuffle(edit words)
  following = keys.filter_map(key => words.get((try words.find(key)) + 1).map(word => Text(word)))
  is_paired = following.sorted() == ["1", "2", "3"]
  expect read_keys("crossing {words.join(" ")}", keys) == if is_paired { following } else { none }
}

test "a key that's missing, empty, repeated or unknown is refused" {
  var statement = only("pipe size 1 size 2 cover")
  expect statement.required("length") fails Mistake {
    message: "'pipe' needs 'length' and its value",
    ..,
  }

  expect statement.optional("cover") fails Mistake { message: "'cover' needs a value", .. }
  expect statement.optional("size") fails Mistake { message: "'size' is given twice", .. }
  expect only("pipe covr 1").finish() fails Mistake {
    message: "'covr' doesn't belong in 'pipe'",
    ..,
  }
}

test "numbers are checked against their ranges and units" {
  expect value("-10000").level() == -10_000_000
  expect value(each("10000.001", "-10000.001", "1.0005", "ten")).level() fails Mistake { .. }
  expect value("0").distance() == 0
  expect value("-0.001").distance() fails Mistake { .. }
  expect value("0").length() fails Mistake { .. }
  expect value("225").diameter() == 225
  expect value(each("0", "0.225", "10000001")).diameter() fails Mistake { .. }
}
