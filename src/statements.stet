// Splits a survey into statements, one to a line, and reads the values in each.
import ./units { Distance, Length, Level, Slope, max_millimeters, meters, read_thousandths }

// Something wrong with the survey. It has no line if something is missing altogether.
pub data Mistake { line: Int?, message: Text }

pub Mistake is Shown {
  fn text(self) -> Text {
    if @line is some(line) { "line {line}: {@message}" } else { @message }
  }
}

// Reading a value leaves gaps in place of its words, so any that are left at the end weren't
// understood, and none gets a new neighbor.
pub type Statement { pub readonly line: Int, pub readonly keyword: Text, words: List<Text?> }

// A word, and what to call it in a message.
pub type Value { line: Int, label: Text, word: Text }

pub fn split(text: Str) -> List<Statement> {
  var statements = List<Statement>()
  for index, line_text in text.trim_prefix("\u{feff}").lines() {
    line = index + 1
    words = split_words(line, line_text)
    keyword = words.first() else continue
    statements.push(Statement { line, keyword, words: words[1..].map(word => some(word)) })
  }

  statements
}

const blanks = ascii_set(" \t")

fn split_words(line: Int, text: Str) -> List<Text> {
  var words = List<Text>(), rest = text.trim()
  if rest.char_list().any(is_line_break) {
    fail Mistake { line, message: "only LF or CR LF can end a line" }
  }

  while not rest.is_empty() and not rest.starts_with("#") {
    (word, after) = cut_word(rest) else fail Mistake { line, message: "a quote isn't closed" }
    if word.char_list().any(is_unprintable) {
      fail Mistake { line, message: "a word has a control character in it" }
    }

    words.push(word)
    rest = after.trim_start()
  }

  words
}

fn cut_word(text: Str) -> (Str, Str)? {
  if text.strip_prefix("\"") is some(quoted) {
    (word, after) = quoted.cut('"')
    return (word, try after)
  }

  end = text.find_in(blanks) else text.size
  (text[..end], text[end..])
}

// An editor may start a new line at any of these.
fn is_line_break(char: Char) -> Bool { Int(char) is 0xa..=0xd | 0x85 | 0x2028 | 0x2029 }

// XML can't hold U+FFFE or U+FFFF.
fn is_unprintable(char: Char) -> Bool { char.is_unsafe_to_print() or Int(char) is 0xfffe | 0xffff }

pub fn Statement.mistake(self, message: Str) -> Mistake { Mistake { line: @line, message } }

// Takes the next word, which has no key before it.
pub fn Statement.next(edit self, what: Str) -> Value {
  at = @words.find_where(word => word is not none) else @words.size
  word = @take_word(at) else ""
  if word.is_blank() { fail @mistake("'{@keyword}' needs {what}") }
  Value { line: @line, label: @keyword, word }
}

fn Statement.take_word(edit self, at: Int) -> Text? {
  if at < @words.size { @words[at].take() } else { none }
}

// Takes all the words that are left, as one text.
pub fn Statement.rest(edit self) -> Text {
  replace(edit @words, []).filter_map(word => word).join(" ")
}

// Takes `key` and the word after it.
pub fn Statement.optional(edit self, key: Str) -> Value? {
  at = try @words.find_where(word => word == key)
  @words[at] = none
  if @words.any(word => word == key) { fail @mistake("'{key}' is given twice") }
  word = @take_word(at + 1) else fail @mistake("'{key}' needs a value")
  Value { line: @line, label: key, word }
}

// Takes `key` and the name after it, which may be any word, even `key`.
pub fn Statement.optional_name(edit self, key: Str) -> Text? {
  at = try @words.find_where(word => word == key)
  @words[at] = none
  name = @take_word(at + 1) else fail @mistake("'{key}' needs a name")
  if @has_flag(key) { fail @mistake("'{key}' is given twice") }
  name
}

pub fn Statement.required(edit self, key: Str) -> Value {
  @optional(key) else fail @mistake("'{@keyword}' needs '{key}' and its value")
}

pub fn Statement.has_flag(edit self, flag: Str) -> Bool {
  at = @words.find_where(word => word == flag) else return false
  @words[at] = none
  true
}

pub fn Statement.finish(self) {
  if @words.filter_map(word => word).first() is some(word) {
    fail @mistake("'{word}' doesn't belong in '{@keyword}'")
  }
}

pub fn Value.text(self) -> Text { @word }

pub fn Value.level(self) -> Level { @in_meters(-max_millimeters) }

pub fn Value.distance(self) -> Distance { @in_meters(0) }

pub fn Value.length(self) -> Length { @in_meters(1) }

pub fn Value.diameter(self) -> Length { @in_millimeters(1) }

pub fn Value.thickness(self) -> Distance { @in_millimeters(0) }

pub fn Value.slope(self) -> Slope {
  Slope.read(@word) else fail @expected("a slope from 1:1 to 1:1000000, such as 1:150 or 0.5%")
}

fn Value.in_meters(self, least: Int) -> Int {
  if read_thousandths(@word) is some(number) and least <= number <= max_millimeters {
    return number
  }

  fail @expected("meters from {meters(least)} to {meters(max_millimeters)}, with up to 3 decimals")
}

fn Value.in_millimeters(self, least: Int) -> Int {
  if @word.to_int() is some(number) and least <= number <= max_millimeters { return number }
  fail @expected("whole millimeters from {least} to {max_millimeters}")
}

fn Value.expected(self, what: Str) -> Mistake {
  Mistake { line: @line, message: "'{@label}' is '{@word}', but should be {what}" }
}
