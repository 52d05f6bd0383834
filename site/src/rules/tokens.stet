// Finds the words in a line of text, and tells them from the punctuation around them.
import unicode
import ./marks { Marks, is_apostrophe }

// A word as it was typed. `before` has its opening quotes or brackets, and `after` has the
// punctuation and spaces that follow it, so a line's tokens add up to the whole line. `start` is
// the byte of the line where its letters begin.
pub data Token { before: Text, letters: Text, after: Text, start: Int }

// Which bytes of a line a word's letters are at.
pub type Positions = List<Int>

pub fn Token.text(self) -> Text { "{@before}{@letters}{@after}" }

pub fn Token.positions(self) -> Positions { List.filled_by(@letters.size, at => @start + at) }

// The byte where the next token begins.
pub fn Token.end(self) -> Int { @start + @letters.size + @after.size }

// The way that the dictionary writes these letters. Capitals, curly apostrophes, the kind of hyphen
// and the two ways of typing a letter such as ṉ all make no difference. Nor does a character that
// can't be seen, such as a word processor's soft hyphen.
pub fn spelling_of(letters: Str) -> Text {
  var plain = ""
  for c in letters.chars {
    if unicode.is_default_ignorable(c) { continue }
    plain.push_char(
      if is_hyphen(c) { '-' } else if is_apostrophe(c) or c == 'ʼ' { '\'' } else { c }
    )
  }

  unicode.nfc(unicode.lower(plain))
}

// A word depends only on what touches it, so it's the same word in any line.
pub fn split_line(line: Str, marks: Marks) -> List<Token> {
  var tokens = List<Token>()
  (opening, from_first_word) = split_at_word(line, marks)
  var before = opening, rest = from_first_word

  while not rest.is_empty() {
    letters = leading_word(rest, marks)
    (gap, next) = split_at_word(rest.trim_prefix(letters), marks)
    (after, next_before) = if next.is_empty() { (gap, "") } else { split_gap(gap) }
    tokens.push(Token { before, letters, after, start: line.size - rest.size })
    (before, rest) = (next_before, next)
  }

  tokens
}

// Whether a typed word starts or ends with a mark that's only a letter because its box is ticked.
pub fn has_mark_at_edge(typed: Str, marks: Marks) -> Bool {
  split_line(typed, marks).any(token => {
    seen = unicode.trim_where(token.letters, unicode.is_default_ignorable)
    unicode.trim_where(seen, c => marks.has(c)) != seen
  })
}

// A word starts with any of the language's marks that come just before its first letter.
fn split_at_word(text: Str, marks: Marks) -> (Str, Str) {
  (lead, rest) = unicode.split_prefix_where(text, c => not is_letter(c))
  if rest.is_empty() { return (lead, rest) }
  (gap, _) = unicode.split_suffix_where(lead, c => marks.has(c) or unicode.is_default_ignorable(c))
  (gap, text.trim_prefix(gap))
}

// Whatever follows the last space between two words belongs to the second.
fn split_gap(gap: Str) -> (Str, Str) {
  (first, second) = unicode.split_suffix_where(gap, c => not c.is_space())
  if first.is_empty() { (gap, "") } else { (first, second) }
}

// Many Australian spellings put an apostrophe, a colon, a full stop or a hyphen inside a word, as
// in n.g. So one of those only ends a word if no letter follows it.
fn leading_word(text: Str, marks: Marks) -> Str {
  var size = 0, is_after_joiner = false
  for (at, c) in unicode.char_indices(text) {
    // A mark that follows a joiner is taken in with the letter after it, if there is one.
    if unicode.is_default_ignorable(c) or (is_after_joiner and marks.has(c)) { continue }
    if is_letter(c) or marks.has(c) {
      size = at + "{c}".size
      is_after_joiner = false
    } else if (is_hyphen(c) or is_apostrophe(c) or c is '.' | ':') and not is_after_joiner {
      is_after_joiner = true
    } else {
      break
    }
  }

  text.first_bytes(size)
}

// Whether it's a letter in every language. Digits and accents count too.
pub fn is_letter(c: Char) -> Bool {
  unicode.is_word_char(c) and not unicode.is_default_ignorable(c)
}

fn is_hyphen(c: Char) -> Bool { c is '-' | '\u{2010}' | '\u{2011}' }
