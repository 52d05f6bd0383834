// A model of a text field that knows which word each letter was typed in.
import ./lines { Line }
import ./marks { Marks }
import ./parts { Meaning, Part }

// `owner` is the word that the letter was in at first. It's none for one that's typed later.
data Letter { char: Char, owner: Int? = none }
data Field { line: Line, trail: Trail, letters: List<Letter>, caret: Int = 0 }

// Each word is confirmed with its own position as its meaning, unless it's one of `left_open`.
fn Field.new(spellings: [Str], left_open: [Int] = []) -> Field {
  var letters = List<Letter>()
  for at, spelling in spellings {
    if at > 0 { letters.push(Letter { char: ' ' }) }
    for char in spelling.chars { letters.push(Letter { char, owner: at }) }
  }

  var field = Field { line: Line { id: 1 }, trail: Trail(), letters, caret: letters.size }
  field.send()
  for at, edit word in field.line.words {
    meaning = Meaning.of("{at}") else panic("a number can be a meaning")
    if not left_open.has(at) {
      word.confirm([Part { form: word.spelling, meaning, job: :stem }])
    }
  }

  field.trail = Trail()
  field
}

fn Field.send(edit self) {
  @line.retype(@letters.map(letter => "{letter.char}").join(""), @caret, Marks {}, edit @trail)
}

fn Field.erase(edit self, start: Int, end: Int) {
  @letters.remove_range(start, end)
  @caret = start
  @send()
}

// The first key replaces the `selected` letters that follow the caret.
fn Field.type(edit self, text: Str, selected: Int = 0) {
  @letters.remove_range(@caret, @caret + selected)
  for char in text.chars {
    @letters.insert(@caret, Letter { char })
    @caret += 1
    @send()
  }
}

// Whose reading each word has now.
fn Field.readings(self) -> List<Int?> {
  @line.words.map(word => (try word.confirmed)[0].label().to_int())
}

// On its way to being typed, each of these is spelled as the one before it.
const vocabulary = ["k", "ko", "kova"]
type Erasing = select | backspace | delete

test "a line that's erased and typed again has every reading on the word that it was on" {
  for code in 0..vocabulary.size.pow(4) {
    spellings = [0, 1, 2, 3].map(at => vocabulary[code / vocabulary.size.pow(at) % vocabulary.size])
    text = spellings.join(" ")
    for left_open in -1..spellings.size {
      for erasing in Erasing.all {
        var field = Field(spellings, [left_open])
        before = copy field.line
        while erasing != :select and not field.letters.is_empty() {
          start = if erasing == :delete { 0 } else { field.letters.size - 1 }
          field.erase(start, start + 1)
        }

        field.caret = 0
        field.type(text, selected: field.letters.size)
        expect field.line == before
      }
    }
  }
}

type Choice = Int where 0 <= it < vocabulary.size
type Slip = stray_letter | stray_space | lost_letter

test "a slip that's mended at once moves no reading" (
  choices: List<Choice>,
  place: u8,
  slip: Slip,
) {
  var field = Field(["ko"] + choices.first_items(6).map(choice => vocabulary[choice]))
  before = copy field.line
  at = Int(place) % field.letters.size
  field.caret = at
  if slip == :lost_letter {
    lost = field.letters[at].char
    field.erase(at, at + 1)
    field.type("{lost}")
  } else {
    field.type(if slip == :stray_letter { "o" } else { " " })
    field.erase(at, at + 1)
  }

  expect field.line == before
}

// The words that have just the letters and the spaces around them that they had at first.
fn Field.untouched(self, spellings: [Str]) -> List<Int?> {
  var words: List<List<Letter>> = [[]]
  for letter in @letters {
    if letter.char == ' ' { words.push([]) } else { words[words.size - 1].push(letter) }
  }

  words.filter(word => not word.is_empty()).map(word => {
    owner = try word[0].owner
    if word.size == spellings[owner].size and word.all(it => it.owner == owner) {
      owner
    } else {
      none
    }
  })
}

type Key = k | o | space | backspace
data Press { place: u8, key: Key }

test "whatever is typed around it, a word keeps its own reading, and no other word has that" (
  choices: List<Choice>,
  presses: List<Press>,
) {
  spellings = choices.first_items(6).map(choice => vocabulary[choice])
  var field = Field(spellings), undisturbed = Set.of(List.filled_by(spellings.size, at => at))
  for press in presses {
    field.caret = Int(press.place) % (field.letters.size + 1)
    match press.key {
      :backspace => if field.caret > 0 { field.erase(field.caret - 1, field.caret) }
      :space => field.type(" ")
      :k | :o => field.type(press.key.name)
    }

    (owners, readings) = (field.untouched(spellings), field.readings())
    undisturbed = Set.of(owners.filter_map(owner => owner).filter(owner => undisturbed.has(owner)))
    for at, reading in readings {
      if owners[at] is some(owner) and undisturbed.has(owner) { expect reading == owner }
      if reading is not none { expect readings.count(other => other == reading) == 1 }
    }
  }
}
