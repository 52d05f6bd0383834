// Follows a line's words through a run of edits, so that each reading stays on its own word.
//
// The words that the line had when the trail began are its originals. Each of them is in one of
// four states:
// - It stands in the line, as a word of its own.
// - It's hidden. It has all its letters, but has been run into its neighbor or cut in two.
// - It's erased. It has lost a letter, but may be typed again, or pasted somewhere else.
// - It's forgotten, which is an erased one that can't come back.
//
// An edit takes out the words that it touched, and puts in new ones. Each new word is then matched
// with an original by the best clue that it has:
// 1. It has just the letters of a hidden word, so it's that word (`match_hidden`).
// 2. It has some letters of an original, or else it has one's place (`match_remains`).
// 3. It's only spelled as an erased one was (`match_by_spelling`). Twins, which are words with one
//    spelling, may have had different readings, so it may have to wait to see which it is.
import ./edits { Edit, Located, Touched }
import ./marks { Marks }
import ./parts { Form }
import ./tokens { Positions }
import ./words { Word }

// What the clues have shown a word to be: one of the originals, or none of them, or not yet known.
// This alone decides which reading it has.
type Identity = original(Int) | fresh | undecided

// A word that's in the line. `stands_for` is the original whose place it has, however it's spelled
// now. That's only a clue, for when it has none of the originals' letters.
data Slot { spelling: Form, identity: Identity, stands_for: Int? = none }

data Hidden { slot: Slot, letters: Positions }

pub type Trail {
  pub readonly originals: List<Word>,
  slots: List<Slot>,
  hidden: List<Hidden> = [],
  forgotten: List<Int> = [],
  // The other clue: which original each byte was a letter of. One that was typed since has none.
  owners: Map<Int, Int>,
  // The byte that the writer has typed up to, while the last word that they made is unfinished.
  typed_to: Int? = none,
}
  // No reading is changed or made up, or put on a word that's spelled differently.
  claim every slot in @slots {
    if slot.identity is :original(at) {
      0 <= at < @originals.size and @originals[at].spelling == slot.spelling
    }
  }
  // No second word gets a copy of one.
  claim every later, slot in @slots {
    every earlier in 0..later {
      if slot.identity is :original(_) { @slots[earlier].identity != slot.identity }
    }
  }
  // The same goes for the hidden words.
  claim every word in @hidden {
    if word.slot.identity is :original(at) {
      0 <= at < @originals.size
        and @originals[at].spelling == word.slot.spelling
        and every slot in @slots { slot.identity != word.slot.identity }
    }
  }
  claim every later, word in @hidden {
    every earlier in 0..later {
      if word.slot.identity is :original(_) { @hidden[earlier].slot.identity != word.slot.identity }
    }
  }

// Beginning a trail, and reading it.

pub fn Trail.new(words: [Word] = [], letters: [Positions] = []) -> Trail {
  claim result.originals == words and result.leads_to(words)

  Trail {
    originals: words,
    slots: List.filled_by(words.size, at => Slot {
      spelling: words[at].spelling,
      identity: :original(at),
      stands_for: at,
    }),
    owners: owners_of(letters),
  }
}

fn owners_of(words: [Positions]) -> Map<Int, Int> {
  var owners = Map<Int, Int>()
  for at, letters in words {
    for position in letters { owners[position] = at }
  }

  owners
}

// A trail for a line whose text is the same, but is now read as the words that were `found`.
// `places` says which of those `before` was in each one's place, if any. The others are erased, and
// so are those that are now spelled differently.
pub fn Trail.in_place(before: [Word], found: [Located], places: [Int?]) -> Trail {
  claim result.originals == before and result.words().size == found.size

  var trail = Trail {
    originals: before,
    slots: found.map(word => Slot { spelling: word.spelling, identity: :fresh }),
    owners: Map(),
  }

  for at, place in places {
    original = place else continue
    trail.stand_in(at, original)
    for position in found[at].positions { trail.owners[position] = original }
  }

  trail
}

// The line's words now, each with the reading of the original that it is.
pub fn Trail.words(self) -> List<Word> {
  claim @leads_to(result)

  @slots.map(slot => @word(slot))
}

fn Trail.word(self, slot: Slot) -> Word {
  if slot.identity is :original(at) { @originals[at] } else { Word(slot.spelling) }
}

// It's false if something else has changed the line, such as Undo or another tab.
pub fn Trail.leads_to(self, words: [Word]) -> Bool {
  claim result
    == (words.size == @slots.size and every at, word in words {
      word.spelling == @slots[at].spelling and word.confirmed == @word(@slots[at]).confirmed
    })

  if words.size != @slots.size { return false }
  for at, word in words {
    followed = @word(@slots[at])
    if word.spelling != followed.spelling or word.confirmed != followed.confirmed { return false }
  }

  true
}

// Whether this word is unconfirmed for now, until its twins have been typed too.
pub spec fn Trail.is_waiting(self, at: Int, words: [Word]) -> Bool {
  claim if result { words[at].confirmed is none }

  @leads_to(words) and 0 <= at < words.size and @slots[at].identity == :undecided
}

// The originals that are erased and not forgotten, in the order that they had.
fn Trail.erased(self) -> List<Int> {
  claim every at: Int {
    result.has(at)
      == (0 <= at < @originals.size
        and not @forgotten.has(at)
        and (every slot in @slots { slot.identity != :original(at) })
        and every word in @hidden { word.slot.identity != :original(at) })
  }

  claim is_rising(result)

  present = Set.of(@slots.map(slot => slot.identity) + @hidden.map(word => word.slot.identity))
  var missing = List<Int>()
  for at in 0..@originals.size {
    if not present.has(:original(at)) and not @forgotten.has(at) { missing.push(at) }
  }

  missing
}

fn Trail.shows_every_original(self) -> Bool {
  @erased().is_empty() and @hidden.all(word => word.slot.identity is not :original(_))
}

// No word that has been erased so far gives its reading to any other, even one that's waiting.
pub fn Trail.forget_erased(edit self) {
  claim @erased().is_empty()
  claim every words: [Word] { @leads_to(words) == (old self).leads_to(words) }

  for edit slot in @slots { slot.stop_waiting() }
  for edit word in @hidden { word.slot.stop_waiting() }
  @forgotten += @erased()
}

fn Slot.stop_waiting(edit self) {
  if @identity == :undecided { @identity = :fresh }
}

// Following an edit.

// The words that a line has after an edit, given those that it had `before`.
pub fn carry_over(before: [Word], change: Edit, edit trail: Trail) -> List<Word> {
  spec spellings = change.spellings()
  spec after_caret = change.count_after_caret()
  claim result.size == spellings.size
  claim every at, word in result { word.spelling == spellings[at] }

  // Each word is one of the trail's originals or is new, and no original is dropped unless
  // it's still in the line.
  claim trail.leads_to(result)
  claim trail.originals == old trail.originals or trail.originals == before
  claim if old trail.leads_to(before) and not old trail.shows_every_original() {
    trail.originals == old trail.originals
  }

  // An edit that only changes capitals, spaces or punctuation leaves every word as it was.
  claim if before.map(word => word.spelling) == spellings { result == before }

  // The words that follow an edit keep their own readings, and so do those wholly in front of it.
  spec most = min(before.size, spellings.size)
  spec growth = spellings.size - before.size
  claim every at in before.size - min(most, after_caret)..before.size {
    if every later in at..before.size { before[later].spelling == spellings[later + growth] } {
      result[at + growth].confirmed == before[at].confirmed or (old trail).is_waiting(at, before)
    }
  }

  claim every at in 0..min(most - after_caret, change.count_in_front()) {
    if every earlier in 0..=at { before[earlier].spelling == spellings[earlier] } {
      result[at].confirmed == before[at].confirmed or (old trail).is_waiting(at, before)
    }
  }

  touched = change.touched_words(before)
  if trail.has_to_begin_again(before, touched) { trail = Trail(before, change.old_words) }
  words = touched else {
    trail.follow_letters(change)
    trail.typed_to = if trail.typed_to == change.start { change.new_end } else { none }
    return before
  }

  trail.replace(words, change)
  is_unfinished = trail.match_by_letters(words.first, words.new_stop, change)
  trail.typed_to = if is_unfinished { change.new_end } else { none }
  trail.match_by_spelling()
  trail.words()
}

// The same for an edit that the page didn't see, which left this text. There are no letters to
// follow, so the words are matched by their places and spellings alone.
pub fn carry_over_unseen(before: [Word], text: Str, marks: Marks) -> List<Word> {
  claim if result.map(word => word.spelling) == before.map(word => word.spelling) {
    result == before
  }

  var trail = Trail(before)
  carry_over(before, Edit("", text, 0, "", marks), edit trail)
}

// Beginning again makes originals of all the line's words, even those that were typed lately.
// That's needed if the trail has lost track of them. It's also done when several go at once, so
// that the late ones count among the twins, unless it would lose an original that's hidden or
// erased.
fn Trail.has_to_begin_again(self, before: [Word], touched: Touched?) -> Bool {
  takes_several = touched is some(words) and words.old_stop - words.first > 1
  not @leads_to(before) or (takes_several and @shows_every_original())
}

// Keeps up with the letters as they move. A hidden word that loses one is erased.
fn Trail.follow_letters(edit self, change: Edit) {
  claim @originals == old @originals and @slots == old @slots

  var owners = Map<Int, Int>()
  for position, owner in @owners {
    if change.follow(position) is some(moved) { owners[moved] = owner }
  }

  @owners = owners
  @hidden =
    @hidden.filter_map(word => Hidden { ..word, letters: try change.follow_all(word.letters) })
}

// Takes out the touched words, which are then hidden or erased, and puts in the new ones.
fn Trail.replace(edit self, touched: Touched, change: Edit) {
  require 0 <= touched.first <= touched.old_stop <= @slots.size
  spec start = touched.first
  spec end = touched.old_stop
  spec spellings = change.spellings()[start..touched.new_stop]
  claim @originals == old @originals
  claim @slots.size == start + spellings.size + old @slots.size - end
  claim every at in 0..start { @slots[at] == old @slots[at] }
  claim every at, spelling in spellings { @slots[start + at].spelling == spelling }
  claim every at in end..old @slots.size {
    @slots[at - end + start + spellings.size] == old @slots[at]
  }

  claim every at in start..start + spellings.size {
    @slots[at].identity == :undecided
      and if @slots[at].stands_for is some(original) {
        end - start == 1 and old @slots[start].stands_for == original
      }
  }

  Touched { first, old_stop, new_stop } = touched
  var leaving = List<Hidden>()
  for at in first..old_stop {
    // A word can't be hidden if it isn't known where its letters were.
    letters = change.old_words.get(at) else continue
    if @can_be_hidden(at, letters, change) { leaving.push(Hidden { slot: @slots[at], letters }) }
  }

  // What's typed in front of a word pushes that word along, so its place goes to the last new one.
  var typed =
    change.spellings()[first..new_stop].map(spelling => Slot { spelling, identity: :undecided })
  if old_stop - first == 1 and not typed.is_empty() {
    typed[typed.size - 1].stands_for = @slots[first].stands_for
  }

  @slots = @slots[..first] + typed + @slots[old_stop..]
  @hidden += leaving
  @follow_letters(change)
}

// An unfinished word only has an original on loan, and gives it back when the typing goes on. On
// its way to being typed, hanota is spelled hano. If that hid an erased hano, a real hano that's
// typed next couldn't have its reading.
fn Trail.can_be_hidden(self, at: Int, letters: Positions, change: Edit) -> Bool {
  is_typed_on = @typed_to == change.start and change.adds_after(letters)
  not is_typed_on or @slots[at].identity is not :original(_)
}

// Matching the new words, by their letters or their place.

// Returns whether the last of these words may be unfinished, which one that was hidden isn't.
fn Trail.match_by_letters(edit self, start: Int, end: Int, change: Edit) -> Bool {
  claim @originals == old @originals and @slots.size == old @slots.size
  claim every at, slot in old @slots {
    @slots[at].spelling == slot.spelling and if not (start <= at < end) { @slots[at] == slot }
  }

  var is_new = false
  for at in start..end {
    letters = change.new_words[at].positions
    is_new = not @match_hidden(at, letters)
    if is_new { @match_remains(at, letters) }
  }

  is_new
}

// A hidden word that stands alone again is as it was. Returns whether this is one.
fn Trail.match_hidden(edit self, at: Int, letters: Positions) -> Bool {
  spec spelling = old @slots[at].spelling
  claim result
    == any word in old @hidden { word.letters == letters and word.slot.spelling == spelling }
  claim if result { (old @hidden).has(Hidden { slot: @slots[at], letters }) }

  found = @hidden.find_where(
    word => word.letters == letters and word.slot.spelling == @slots[at].spelling
  ) else return false
  @slots[at] = @hidden.remove(found).slot
  true
}

// What's left of a word can get that word's reading back, but never another's. So one that has
// any original's letters is decided here, and isn't left to be matched by its spelling.
fn Trail.match_remains(edit self, at: Int, letters: Positions) {
  claim every position in letters {
    if @owners.get(position) is some(owner) {
      @slots[at].identity == :fresh or @word(@slots[at]).confirmed == @originals[owner].confirmed
    }
  }

  // A new word is only given a reading here if it has that word's letters, or is where it stood.
  claim if @slots[at].identity is :original(original) and old @slots[at].identity == :undecided {
    old @slots[at].stands_for == original
      or letters.any(position => @owners.get(position) == original)
  }

  owners = letters.filter_map(position => @owners.get(position))
  if owners.is_empty() {
    if @slots[at].stands_for is some(original) { @stand_in(at, original) }
    return
  }

  @slots[at].identity = :fresh
  reading = @originals[owners[0]].confirmed
  if owners.all(owner => @originals[owner].confirmed == reading) { @stand_in(at, owners[0]) }
}

// Gives a word an original's place. It's that original if it's spelled so, and that one is erased.
fn Trail.stand_in(edit self, at: Int, original: Int) {
  is_back = @erased().has(original) and @originals[original].spelling == @slots[at].spelling
  @slots[at].stands_for = original
  if is_back { @slots[at].identity = :original(original) }
}

// Matching the words that are still undecided, by their spelling.

fn Trail.match_by_spelling(edit self) {
  claim @originals == old @originals and @slots.size == old @slots.size
  claim every at, slot in old @slots {
    @slots[at].spelling == slot.spelling and if slot.identity != :undecided { @slots[at] == slot }
  }

  // Twins that come back together never change places.
  claim every later in 0..@slots.size {
    every earlier in 0..later { are_in_order(old @slots, @slots, earlier, later) }
  }

  // They do come back once they've all been typed, and those with different readings no sooner.
  claim every at, slot in old @slots {
    if slot.identity == :undecided {
      typed = count_undecided(old @slots, slot.spelling)
      missing = old @erased().count(original => @originals[original].spelling == slot.spelling)
      (@slots[at].identity is :original(_))
        == (typed == missing or (typed < missing and are_alike(@originals, slot.spelling)))
    }
  }

  erased = @erased()
  decided = List.filled_by(@slots.size, at => Slot { ..@slots[at], identity: @decide(at, erased) })
  prove every later in 0..decided.size {
    every earlier in 0..later { are_in_order(@slots, decided, earlier, later) }
  } by {
    keeps_order(self, earlier, later, erased)
  }

  @slots = decided
}

// Twins come back in their old order, once just as many have been typed as are missing. If
// they all had one reading, it doesn't matter which is which, and they needn't wait.
fn Trail.decide(self, at: Int, erased: [Int]) -> Identity {
  Slot { spelling, identity, .. } = @slots[at]
  if identity != :undecided { return identity }

  missing = erased.filter(original => @originals[original].spelling == spelling)
  typed = count_undecided(@slots, spelling)
  if typed > missing.size { return :fresh }
  if typed < missing.size and not are_alike(@originals, spelling) { return :undecided }
  :original(missing[count_undecided(@slots[..at], spelling)])
}

fn count_undecided(slots: [Slot], spelling: Str) -> Int {
  slots.count(slot => slot.identity == :undecided and slot.spelling == spelling)
}

fn are_alike(words: [Word], spelling: Str) -> Bool {
  claim result == every one in words {
    every other in words {
      if one.spelling == spelling and other.spelling == spelling {
        one.confirmed == other.confirmed
      }
    }
  }

  twins = words.filter(word => word.spelling == spelling)
  twins.all(twin => twin.confirmed == twins[0].confirmed)
}

spec fn are_in_order(before: [Slot], after: [Slot], earlier: Int, later: Int) -> Bool {
  require 0 <= earlier < later < min(before.size, after.size)

  if before[earlier].spelling == before[later].spelling
      and (before[earlier].identity, before[later].identity) == (:undecided, :undecided)
      and after[earlier].identity is :original(first)
      and after[later].identity is :original(second) {
    first < second
  } else {
    true
  }
}

// The later of two twins has more twins in front of it, so it takes a later one of those missing.
proof fn keeps_order(trail: Trail, earlier: Int, later: Int, erased: [Int]) {
  require 0 <= earlier < later < trail.slots.size and erased == trail.erased()

  spec spelling = trail.slots[earlier].spelling
  claim is_rising(erased.filter(original => trail.originals[original].spelling == spelling))
  claim if trail.slots[earlier].identity == :undecided {
    count_undecided(trail.slots[..earlier], spelling)
      < count_undecided(trail.slots[..later], spelling)
  }
}

spec fn is_rising(numbers: [Int]) -> Bool {
  every later in 0..numbers.size {
    every earlier in 0..later { numbers[earlier] < numbers[later] }
  }
}
