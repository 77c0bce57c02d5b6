// Splits a file's lines into statements, each of them a keyword and its operands.
import unicode
import ./geometry { Point }
import ./mistake { Mistake, mistake_on }
import ./word { Word }

// If it tries to go on after a comment line, its operands stop there, and `overrun` says so.
// They're private, so that every statement is read through `operand`, which deals with that.
pub type Statement { pub readonly keyword: Word, operands: List<Word>, overrun: Mistake? = none }

// Returns none if the statement ends before this operand. One that was cut short has no known end,
// so looking past its last word fails. Its words can then be blamed, but not their number or shape.
pub fn Statement.operand(self, at: Size) -> read Word? {
  if at < @operands.size { return @operands[at] }
  if @overrun is some(mistake) { fail mistake }
  none
}

// `form` says what the statement should have.
pub fn Statement.required_operand(self, at: Size, form: Str) -> read Word {
  @operand(at) else fail @keyword.mistake(form)
}

pub fn Statement.parse_operands<T>(
  self,
  skip: Size,
  parse_word: fn(Word) -> T fails Mistake,
) -> List<T> {
  var parsed = List<T>()
  while @operand(skip + parsed.size) is some(word) { parsed.push(parse_word(word)) }
  parsed
}

pub fn Statement.points(self, skip: Size = 0) -> List<Point> {
  @parse_operands(skip, word => word.point())
}

pub fn Statement.name(self) -> Word {
  // A name has no comma, so that a missing one can't swallow the first corner.
  if @operand(0) is some(word) and not word.text.has(',') { return word.as_name() }

  article = if @keyword.text == "undercut" { "an" } else { "a" }
  fail @keyword.mistake("{article} {@keyword.text} needs a name first, with no comma in it")
}

// A line that begins with a letter starts a statement, and any other continues the one above. Each
// statement is handled before the next is read, so that mistakes are found in order.
pub fn each_statement(lines: [List<u8>], handle: fn(Statement) fails Mistake) {
  var pending: Statement? = none, follows_comment = false
  for at, line in lines {
    lead = line.trim_start().first() else continue
    if lead.is_letter() {
      if pending.take() is some(finished) { handle(finished) }
    } else if follows_comment and lead != '#' {
      // The comment may have been this line's statement, so it mustn't join the one above.
      overrun = mistake_on(at + 1, "a statement can't go on after a comment line")
      if pending is some(unfinished) { handle(Statement { ..unfinished, overrun }) }
      fail overrun
    }

    follows_comment = holds_only_comment(line)
    words = split_words(line, at + 1)
    first = words.first() else continue
    if edit pending is some(statement) {
      statement.operands.extend(words)
    } else {
      pending = Statement { keyword: first, operands: words[1..] }
    }
  }

  if pending is some(finished) { handle(finished) }
}

fn holds_only_comment(line: [u8]) -> Bool {
  (before_comment, comment) = line.cut('#')
  comment is not none and before_comment.utf8_lossy().is_blank()
}

// Words are printed in the report and in messages, so none may hold a control character.
fn split_words(bytes: [u8], line: Int) -> List<Word> {
  (before_comment, comment) = bytes.cut('#')

  // A load on what looks like the next line would silently go unchecked.
  if comment is some(remark) and has_line_break(remark.utf8_lossy()) {
    fail mistake_on(line, "this comment has a line break that isn't a line feed")
  }

  text = before_comment.utf8() else fail mistake_on(line, "this isn't UTF-8 text")
  if text.words().any(word => word.chars.any(char => char.is_unsafe_to_print())) {
    fail mistake_on(line, "this has a control character")
  }

  var words = text.words().map(word => Word { text: word, line })
  if comment is not none and text == text.trim_end() and edit words.last() is some(last) {
    last.touches_comment = true
  }

  words
}

// Returns true if an editor may show some of the comment on a later line.
fn has_line_break(comment: Str) -> Bool {
  lines =
    unicode.split_where(comment, char => char is '\n'..='\r' | '\u{85}' | '\u{2028}' | '\u{2029}')
  lines[1..].any(line => not line.is_blank())
}
