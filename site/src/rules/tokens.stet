// Finds the words in a line of text, and tells them from the punctuation around them.
import unicode

// A word as it was typed. `before` has its opening quotes or brackets, and `after` has the
// punctuation and spaces that follow it, so a line's tokens add up to the whole line.
pub data Token { before: Text, letters: Text, after: Text }

pub fn Token.text(self) -> Text { "{@before}{@letters}{@after}" }

// The way that the dictionary writes these letters. Capitals, curly apostrophes, the kind of hyphen
// and the two ways of typing a letter such as ṉ all make no difference. Nor does a character that
// can't be seen, such as a word processor's soft hyphen.
pub fn spelling_of(letters: Str) -> Text {
  var plain = ""
  for c in letters.chars {
    if unicode.is_default_ignorable(c) { continue }
    plain.push_char(if is_hyphen(c) { '-' } else if c is '’' | 'ʼ' { '\'' } else { c })
  }

  unicode.nfc(unicode.lower(plain))
}

pub fn split_line(line: Str) -> List<Token> {
  var tokens = List<Token>()
  (opening, from_first_word) = split_at_word(line)
  var before = opening, rest = from_first_word

  while not rest.is_empty() {
    letters = leading_word(rest)
    (gap, next) = split_at_word(rest.trim_prefix(letters))
    (after, next_before) = if next.is_empty() { (gap, "") } else { split_gap(gap) }
    tokens.push(Token { before, letters, after })
    (before, rest) = (next_before, next)
  }

  close_single_quotes(edit tokens)
  tokens
}

fn split_at_word(text: Str) -> (Str, Str) {
  unicode.split_prefix_where(text, c => not is_letter(c))
}

// Whatever follows the last space between two words belongs to the second.
fn split_gap(gap: Str) -> (Str, Str) {
  (first, second) = unicode.split_suffix_where(gap, c => not c.is_space())
  if first.is_empty() { (gap, "") } else { (first, second) }
}

// Many Australian spellings write a glottal stop as an apostrophe, and put a full stop, a colon or
// a hyphen inside a word, as in n.g. So those three only end a word if no letter follows them.
fn leading_word(text: Str) -> Str {
  var size = 0, is_after_joiner = false
  for (at, c) in unicode.char_indices(text) {
    if unicode.is_default_ignorable(c) { continue }
    if is_letter(c) or (is_apostrophe(c) and not is_after_joiner) {
      size = at + "{c}".size
      is_after_joiner = false
    } else if (is_hyphen(c) or c is '.' | ':') and not is_after_joiner {
      is_after_joiner = true
    } else {
      break
    }
  }

  text.first_bytes(size)
}

// Digits and accents count too.
fn is_letter(c: Char) -> Bool {
  unicode.is_word_char(c) and not unicode.is_default_ignorable(c)
}

fn is_hyphen(c: Char) -> Bool { c is '-' | '\u{2010}' | '\u{2011}' }

fn is_apostrophe(c: Char) -> Bool { c is '\'' | '’' }

// An apostrophe at the end of a word is a letter, unless it closes speech in single quotes.
fn close_single_quotes(edit tokens: List<Token>) {
  var end = tokens.size
  for start in reverse 0..tokens.size {
    if not tokens[start].before.chars.any(c => c is '\'' | '‘') { continue }
    if word_with_closing_quote(tokens[start..end]) is some(at) {
      tokens[start + at].give_up_apostrophe()
    }

    end = start
  }
}

// `speech` runs from one opening quote to the next. A quote that follows other punctuation closes
// it for certain. Otherwise the last apostrophe does, and one that matches the opening quote is
// best.
fn word_with_closing_quote(speech: [Token]) -> Int? {
  if speech.any(token => token.after.chars.any(is_apostrophe)) { return none }
  (matching, other) = if speech[0].before.contains("‘") { ("’", "'") } else { ("'", "’") }
  speech.find_last_where(token => token.letters.ends_with(matching))
    else speech.find_last_where(token => token.letters.ends_with(other))
}

fn Token.give_up_apostrophe(edit self) {
  quote = if @letters.ends_with("'") { "'" } else { "’" }
  @letters = Text(@letters.trim_suffix(quote))
  @after = "{quote}{@after}"
}
