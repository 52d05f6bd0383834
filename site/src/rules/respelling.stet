// Finds a line's words again, when they were found with other marks or before there were boxes.
import unicode
import ./edits { locate_words }
import ./lines { Line, words_in }
import ./marks { Marks }
import ./parts { Form, Reading }
import ./stories { Story }
import ./tokens { is_letter, split_line }
import ./trails { Trail }
import ./words { Word }

// Where a word is in its line, counting only the letters that no box can change.
data Span { start: Int, end: Int }

fn spans_of(words: [Word]) -> List<Span> {
  var spans = List<Span>(), start = 0
  for word in words {
    end = start + span_size(word.typed)
    spans.push(Span { start, end })
    start = end
  }

  spans
}

fn span_size(text: Str) -> Int { text.char_list().count(is_letter) }

pub fn respelled(story: Story, marks: Marks) -> Story {
  // No confirmed reading is replaced, removed or added, and nothing that was written is changed.
  claim result == Story { ..story, lines: result.lines } and result.lines.size == story.lines.size
  claim every row, line in story.lines {
    result.lines[row] == Line { ..line, words: result.lines[row].words }
      and confirmed_in(result.lines[row].words) == confirmed_in(line.words)
  }

  Story {
    ..story,
    lines: story.lines.map(line => Line { ..line, words: words_again(line, marks) }),
  }
}

spec fn confirmed_in(words: [Word]) -> [(Form, Reading?)] {
  words.filter(word => word.confirmed is not none).map(word => (word.spelling, word.confirmed))
}

// A confirmed word stays, even if the marks would spell it differently. The text between those is
// read afresh.
fn words_again(line: Line, marks: Marks) -> List<Word> {
  claim confirmed_in(result) == confirmed_in(line.words)

  pieces = pieces_of(line, marks) else return line.words
  var found = List<Word>(), between = ""
  for at, word in line.words {
    invariant confirmed_in(found) == confirmed_in(line.words[..at])

    if word.confirmed is none {
      between += pieces[at]
    } else {
      var kept = word
      kept.typed = pieces[at].trim()
      found += words_in(replace(edit between, ""), marks) + [kept]
    }
  }

  found + words_in(between, marks)
}

// The line's text, cut into a piece for each of the words that it has now. It's none if those don't
// have its letters, as when what's saved has been edited by hand.
fn pieces_of(line: Line, marks: Marks) -> List<Text>? {
  letters = unicode.char_indices(line.text).list().filter(((_, c)) => is_letter(c))
  spans = spans_of(line.words)
  if (spans.last()?.end else 0) != letters.size { return none }

  var count = 0, token_ends = Map<Int, Int>(), confirmed_starts = Set<Int>()
  for token in split_line(line.text, marks) {
    count += span_size(token.letters)
    token_ends[count] = token.end()
  }

  for at, span in spans {
    if line.words[at].confirmed is not none { confirmed_starts.add(span.start) }
  }

  // The byte to cut at, after each number of letters.
  cuts = List.filled_by(letters.size + 1, done => {
    // Whatever comes before the first letter belongs to the first word.
    if done == 0 { return 0 }
    if token_ends.get(done) is some(end) { return end }

    // The marks join two words here. What's between them is kept off the second if that's
    // confirmed, and otherwise off the first.
    (last_start, last) = letters[done - 1]
    if confirmed_starts.has(done) { letters[done].0 } else { last_start + "{last}".size }
  })

  spans.map(span => {
    Text(line.text.slice(cuts[span.start], cuts[span.end]) else panic("the cuts are in order"))
  })
}

// Gives even the confirmed words the spellings that the marks do, before the line is edited or
// split. Otherwise they would look like part of that edit, and could upset the other readings.
// If it respells any, it returns a trail by which those can still get their readings back.
pub fn catch_up(edit line: Line, marks: Marks) -> ignorable Trail? {
  found = words_in(line.text, marks)
  spellings = found.map(word => word.spelling)
  if spellings == line.words.map(word => word.spelling) { return none }

  old_spans = spans_of(line.words)
  places = spans_of(found).map(span => old_spans.find(span))
  trail = Trail.in_place(line.words, locate_words(line.text, marks), places)
  line.words = trail.words()
  for at, word in found { line.words[at].typed = word.typed }
  trail
}

// A confirmed word, with its story's name and its line's number.
pub data Respelling { spelling: Form, story: Text, line: Int }

// The confirmed words that would be respelled if the language's marks were changed.
pub fn respellings(stories: [Story], before: Marks, after: Marks) -> List<Respelling> {
  var found = List<Respelling>()
  if before == after { return found }
  for story in stories {
    for row, line in story.lines {
      found += confirmed_and_respelled(line, before, after)
        .map(spelling => Respelling { spelling, story: story.name(), line: row + 1 })
    }
  }

  found
}

fn confirmed_and_respelled(line: Line, before: Marks, after: Marks) -> List<Form> {
  var found = List<Form>()
  (now, then) = (spellings_over(line, before), spellings_over(line, after))
  for at, word in line.words {
    // A word from before there were boxes may not fit them now, and the change may be what it
    // needs.
    if word.confirmed is not none and then[at] != now[at] and then[at] != [word.spelling] {
      found.push(word.spelling)
    }
  }

  found
}

// For each word that the line has, the words that its letters are in with these marks.
fn spellings_over(line: Line, marks: Marks) -> List<List<Form>> {
  found = words_in(line.text, marks)
  spans = spans_of(found)
  spans_of(line.words).map(own => {
    first = spans.partition_point(span => span.end <= own.start)
    end = spans.partition_point(span => span.start < own.end)
    found[first..end].map(word => word.spelling)
  })
}
