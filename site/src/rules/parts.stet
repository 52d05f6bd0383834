// A word's parts and their meanings. A meaning is a field of its part, and there's no separate row
// of meanings that could slip out of step.
import json { Json }
import unicode
import ./marks { both_marks }
import ./tokens { Token }

// The letters of a part, spelled as `tokens.spelling_of` spells them.
pub type Form = Text where not it.is_empty()

pub fn form_of(token: Token) -> Form {
  Form.of(tokens.spelling_of(token.letters)) else panic("a word has letters")
}

// A meaning has a letter or a digit that shows, so it can't look unknown or blank. It has nothing
// that would make it look like two, or move the columns that follow it.
pub type Meaning = Text
  where it.chars.any(is_legible) and not (it.has(' ') or it.has('-') or it.chars.any(is_separator))

fn is_legible(c: Char) -> Bool {
  unicode.is_word_char(c)
    and unicode.mark_category(c) is none
    and not unicode.is_default_ignorable(c)
}

// Any space, line break or tab, any other control character, or a hyphen.
fn is_separator(c: Char) -> Bool {
  c.is_space()
    or c is '\u{0}'..='\u{1f}' | '\u{7f}'..='\u{9f}' | '\u{feff}' | '-' | '\u{2010}' | '\u{2011}'
}

// What a part does in its word, and the sign that's written before or after it to show that.
pub table Job | label: Str | before: Str | after: Str {
  prefix      | "prefix"   | ""          | "-"
  stem        | "stem"     | ""          | ""
  stem_copy   | "copy"     | "~"         | ""
  ending      | "ending"   | "-"         | ""
}

pub Job is Json

// As in ŋa-, yen, ~yen and -ta.
pub fn Job.with_sign(self, text: Str) -> Text { "{@before}{text}{@after}" }

// `meaning` is none for a part that nobody has explained yet.
pub data Part is Json { form: Form, meaning: Meaning?, job: Job }

// One way to build a word: its prefixes, its stem, any copy of that, and then its endings.
pub type Reading = List<Part>

pub const unknown_symbol = "?"

// What goes beneath this part.
pub fn Part.label(self) -> Str {
  claim not result.is_empty() and not result.has(' ') and not result.has('-')
  claim not result.chars.any(is_separator)
  claim (result == "?") == (@meaning is none)
  claim if @meaning is some(meaning) { result == meaning } else { result == "?" }

  if @meaning is some(meaning) { meaning } else { unknown_symbol }
}

// Whether these parts are the whole word, with no letter added or left out.
pub spec fn adds_up_to(parts: [Part], word: Str) -> Bool {
  first = parts.first() else return word.is_empty()
  rest = after_part(word, first.form) else return false
  adds_up_to(parts[1..], rest)
}

pub fn spells(parts: [Part], word: Str) -> Bool {
  claim result == adds_up_to(parts, word)

  var rest = word
  for part in parts { rest = after_part(rest, part.form) else return false }

  rest.is_empty()
}

// What's left of a word once a part is taken from its front, or none if it doesn't start that way.
// A writer may type a hyphen between two parts.
pub fn after_part(word: Str, form: Str) -> Str? {
  claim (result is not none) == word.starts_with(form)
  claim if result is some(left) { word == "{form}{left}" or word == "{form}-{left}" }

  rest = try word.strip_prefix(form)
  rest.strip_prefix("-") else rest
}

// Reads a form that someone typed, such as "-Ta". It's none unless it could be in one word.
pub fn read_form(typed: Str) -> Form? {
  letters = unicode.trim_where(unicode.trim(tokens.spelling_of(typed)), c => c == '-')

  // A part is from inside a word, so it may begin with an apostrophe, or end as "wa:" does.
  if tokens.split_line("a{letters}a", both_marks).size != 1 { return none }
  Form.of(letters)
}

// Reads a meaning that someone typed. Its words are joined with dots, as linguists join them. It's
// none if there's no letter or digit, so a meaning can't be mistaken for the symbol for an unknown.
pub fn read_meaning(typed: Str) -> Meaning? {
  if not typed.chars.any(is_legible) { return none }
  words = unicode.split_where(typed, is_separator).filter(word => not word.is_empty())
  Meaning.of(words.map(word => Text(word)).join("."))
}
