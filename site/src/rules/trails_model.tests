// Checks trails.stet against a model of a text field, which knows which word each letter was typed
// in.
import ./lines { Line }
import ./marks { Marks }
import ./parts { Meaning, Part }
import ./trails { Trail }

// `owner` is the word that the letter was in at first. It's none for one that's typed later, which
// has a `serial` to tell it from the others.
data Character { char: Char, owner: Int? = none, serial: Int = 0 }
data Field { line: Line, trail: Trail, letters: List<Character>, caret: Int = 0, serial: Int = 0 }

// Each word is confirmed with its own position as its meaning, unless it's one of `left_open`.
fn Field.new(spellings: [Str], left_open: [Int] = []) -> Field {
  var letters = List<Character>()
  for at, spelling in spellings {
    if at > 0 { letters.push(Character { char: ' ' }) }
    for char in spelling.chars { letters.push(Character { char, owner: at }) }
  }

  var field = Field { line: Line { id: 1 }, trail: Trail(), letters, caret: letters.size }
  field.send()
  for at, edit word in field.line.words {
    meaning = Meaning.of("{at}") else panic("a number can be a meaning")
    if not left_open.has(at) {
      word.confirm([Part { form: word.spelling, meaning, job: :stem }])
    }
  }

  field.trail = Trail()
  field
}

fn Field.send(edit self, typed: Str = "") {
  @line.retype(
    @letters.map(letter => "{letter.char}").join(""),
    @caret,
    Marks {},
    edit @trail,
    typed,
  )
}

fn Field.erase(edit self, start: Int, end: Int) {
  @letters.remove_range(start, end)
  @caret = start
  @send()
}

// The first key replaces the `selected` letters that follow the caret.
fn Field.type(edit self, text: Str, selected: Int = 0) {
  for at, char in text.char_list() {
    @paste("{char}", if at == 0 { selected } else { 0 })
  }
}

fn Field.paste(edit self, text: Str, selected: Int) {
  @letters.remove_range(@caret, @caret + selected)
  for char in text.chars {
    @serial += 1
    @letters.insert(@caret, Character { char, serial: @serial })
    @caret += 1
  }

  @send(text)
}

fn Field.words(self) -> List<List<Character>> {
  var words: List<List<Character>> = [[]]
  for letter in @letters {
    if letter.char == ' ' { words.push([]) } else { words[words.size - 1].push(letter) }
  }

  words.filter(word => not word.is_empty())
}

// Whose reading each word has now.
fn Field.readings(self) -> List<Int?> {
  @line.words.map(word => (try word.confirmed)[0].label().to_int())
}

// On its way to being typed, each of these is spelled as the one before it.
const vocabulary = ["k", "ko", "kova"]
type Erasing = select | backspace | delete

test "a line that's erased and typed again has every reading on the word that it was on" {
  for code in 0..vocabulary.size.pow(4) {
    spellings = [0, 1, 2, 3].map(at => vocabulary[code / vocabulary.size.pow(at) % vocabulary.size])
    text = spellings.join(" ")
    for left_open in -1..spellings.size {
      for erasing in Erasing.all {
        var field = Field(spellings, [left_open])
        before = copy field.line
        while erasing != :select and not field.letters.is_empty() {
          start = if erasing == :delete { 0 } else { field.letters.size - 1 }
          field.erase(start, start + 1)
        }

        field.caret = 0
        field.type(text, selected: field.letters.size)
        expect field.line == before
      }
    }
  }
}

type Choice = Int where 0 <= it < vocabulary.size
type Slip = stray_letter | stray_space | lost_letter

test "a slip that's mended at once moves no reading" (
  choices: List<Choice>,
  place: u8,
  slip: Slip,
) {
  var field = Field(["ko"] + choices.first_items(6).map(choice => vocabulary[choice]))
  before = copy field.line
  at = Int(place) % field.letters.size
  field.caret = at
  if slip == :lost_letter {
    lost = field.letters[at].char
    field.erase(at, at + 1)
    field.type("{lost}")
  } else {
    field.type(if slip == :stray_letter { "o" } else { " " })
    field.erase(at, at + 1)
  }

  expect field.line == before
}

// The words that have just the letters and the spaces around them that they had at first.
fn Field.untouched(self, spellings: [Str]) -> List<Int?> {
  @words().map(word => {
    owner = try word[0].owner
    if word.size == spellings[owner].size and word.all(it => it.owner == owner) {
      owner
    } else {
      none
    }
  })
}

type Key = k | o | space | backspace
data Press { place: u8, key: Key }

test "whatever is typed around it, a word keeps its own reading, and no other word has that" (
  choices: List<Choice>,
  presses: List<Press>,
) {
  spellings = choices.first_items(6).map(choice => vocabulary[choice])
  var field = Field(spellings), undisturbed = Set.of(List.filled_by(spellings.size, at => at))
  for press in presses {
    field.caret = Int(press.place) % (field.letters.size + 1)
    match press.key {
      :backspace => if field.caret > 0 { field.erase(field.caret - 1, field.caret) }
      :space => field.type(" ")
      :k | :o => field.type(press.key.name)
    }

    (owners, readings) = (field.untouched(spellings), field.readings())
    undisturbed = Set.of(owners.filter_map(owner => owner).filter(owner => undisturbed.has(owner)))
    for at, reading in readings {
      if owners[at] is some(owner) and undisturbed.has(owner) { expect reading == owner }
      if reading is not none { expect readings.count(other => other == reading) == 1 }
    }
  }
}

type Way = backspace | delete | cut | type_over | paste_over

// Takes out `size` letters from `start`, and puts `text` there. It calls `check` after each key.
fn Field.change(edit self, start: Int, size: Int, text: Str, way: Way, check: fn(Field)) {
  @caret = start
  if way is :backspace | :delete {
    for left in reverse 0..size {
      at = if way == :delete { start } else { start + left }
      @erase(at, at + 1)
      check(self)
    }
  } else if way == :cut or text.is_empty() {
    @erase(start, start + size)
    check(self)
  }

  pieces = if way == :paste_over { [Text(text)] } else { text.char_list().map(char => "{char}") }
  for at, piece in pieces {
    if piece.is_empty() { continue }
    @paste(piece, if at == 0 and way is :type_over | :paste_over { size } else { 0 })
    check(self)
  }
}

// The reading that each run of letters has to have, whenever it stands alone.
type Owed = Map<List<Character>, Int?>

fn Field.owed(self) -> Owed {
  var owed = Owed()
  for at, word in @words() { owed[word] = @readings()[at] }
  owed
}

fn expect_own_readings(field: Field, owed: Owed) {
  readings = field.readings()
  for at, word in field.words() {
    if owed.get(word) is some(own) { expect readings[at] == own }
    reading = readings[at] else continue
    expect readings.count(other => other == reading) == 1

    // What's left of a word that stood in the line never has another word's reading.
    expect word.all(letter => letter.owner is none or letter.owner == reading)
  }
}

test "however a stretch of a line is replaced, each word with all its letters is as it was" {
  set_time_limit(120s)
  way = each(Way.all)
  for code in 0..vocabulary.size.pow(3) {
    spellings = [0, 1, 2].map(at => vocabulary[code / vocabulary.size.pow(at) % vocabulary.size])
    first = Field(spellings, [code % 4])
    for end in 0..=first.letters.size {
      for start in 0..=end {
        for text in ["", " ko ", "ko k"] {
          var field = copy first
          field.change(start, end - start, text, way, now => expect_own_readings(now, first.owed()))
        }
      }
    }
  }
}

const phrases = ["", " ", "k", "o", "va", "ko ", " ko", "ko k", " kova "]
type Phrase = Int where 0 <= it < phrases.size
data Change { place: u8, size: u8, phrase: Phrase, way: Way }

test "through any changes, a word is as it was whenever it stands alone with all its letters" (
  choices: [Choice; 4],
  left_open: Choice,
  changes: List<Change>,
) {
  var field = Field(choices.map(choice => vocabulary[choice]), [left_open])
  var owed = field.owed()
  for Change { place, size, phrase, way } in changes {
    start = Int(place) % (field.letters.size + 1)
    erased = Int(size) % (min(6, field.letters.size - start) + 1)
    field.change(start, erased, phrases[phrase], way, now => expect_own_readings(now, owed))

    // A word that has been typed again counts too, once a space has been put after it.
    if phrases[phrase].ends_with(" ") {
      for word, reading in field.owed() {
        if reading is not none and word.all(letter => letter.owner is none) { owed[word] = reading }
      }
    }
  }
}
