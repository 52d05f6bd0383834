// Follows a line's words through a run of edits, so that each reading stays on its own word.
//
// A word that's run into its neighbor, or cut in two, is hidden until its letters stand alone
// again. One that loses a letter is set aside, and is taken back if its spelling returns. So it
// survives a slip of the finger, or being cut and pasted. Twins, which are words with one spelling,
// may have different readings, so one of those is only taken back once it's clear which it is.
import ./edits { Edit, Located, Touched }
import ./parts { Form }
import ./tokens { Positions }
import ./words { Word }

// A word is one of the originals, or is new, or is waiting for its twins to be typed too.
type Origin = original(Int) | fresh | undecided

// `home` is the original that this word began as, however it has been respelled since.
data Slot { spelling: Form, origin: Origin, home: Int? = none }

// A word that has all its letters, but doesn't stand alone.
data Hidden { slot: Slot, letters: Positions }

pub type Trail {
  // The line's words before the edits, and its words now.
  pub readonly originals: List<Word>,
  slots: List<Slot>,
  hidden: List<Hidden> = [],
  // The originals that can't be taken back any more.
  forgotten: List<Int> = [],
  // Which of the originals each byte was a letter of. One that has been typed since has none.
  owners: Map<Int, Int>,
  // Where the caret was left, if that's in a word that the last keys made.
  typed_to: Int? = none,
}
  // No reading is changed or made up, or put on a word that's spelled differently.
  claim every slot in @slots {
    if slot.origin is :original(at) {
      0 <= at < @originals.size and @originals[at].spelling == slot.spelling
    }
  }
  // No second word gets a copy of one.
  claim every later, slot in @slots {
    every earlier in 0..later {
      if slot.origin is :original(_) { @slots[earlier].origin != slot.origin }
    }
  }
  // The same goes for the hidden words.
  claim every word in @hidden {
    if word.slot.origin is :original(at) {
      0 <= at < @originals.size
        and @originals[at].spelling == word.slot.spelling
        and every slot in @slots { slot.origin != word.slot.origin }
    }
  }
  claim every later, word in @hidden {
    every earlier in 0..later {
      if word.slot.origin is :original(_) { @hidden[earlier].slot.origin != word.slot.origin }
    }
  }

pub fn Trail.new(words: [Word] = [], letters: [Positions] = []) -> Trail {
  claim result.originals == words and result.leads_to(words)

  Trail {
    originals: words,
    slots: List.filled_by(words.size, at => Slot {
      spelling: words[at].spelling,
      origin: :original(at),
      home: at,
    }),
    owners: owners_of(letters),
  }
}

fn owners_of(words: [Positions]) -> Map<Int, Int> {
  var owners = Map<Int, Int>()
  for at, letters in words {
    for position in letters { owners[position] = at }
  }

  owners
}

fn Trail.word(self, slot: Slot) -> Word {
  if slot.origin is :original(at) { @originals[at] } else { Word(slot.spelling) }
}

// It's false if something else has changed the line, such as Undo or another tab.
pub fn Trail.leads_to(self, words: [Word]) -> Bool {
  claim result
    == (words.size == @slots.size and every at, word in words {
      word.spelling == @slots[at].spelling and word.confirmed == @word(@slots[at]).confirmed
    })

  if words.size != @slots.size { return false }
  for at, word in words {
    followed = @word(@slots[at])
    if word.spelling != followed.spelling or word.confirmed != followed.confirmed { return false }
  }

  true
}

// Whether this word is unconfirmed for now, until its twins have been typed too.
pub spec fn Trail.is_waiting(self, at: Int, words: [Word]) -> Bool {
  claim if result { words[at].confirmed is none }

  @leads_to(words) and 0 <= at < words.size and @slots[at].origin == :undecided
}

// The originals that have been erased and can be taken back, in the order that they had.
fn Trail.set_aside(self) -> List<Int> {
  claim every at: Int {
    result.has(at)
      == (0 <= at < @originals.size
        and not @forgotten.has(at)
        and (every slot in @slots { slot.origin != :original(at) })
        and every word in @hidden { word.slot.origin != :original(at) })
  }

  claim is_rising(result)

  present = Set.of(@slots.map(slot => slot.origin) + @hidden.map(word => word.slot.origin))
  var missing = List<Int>()
  for at in 0..@originals.size {
    if not present.has(:original(at)) and not @forgotten.has(at) { missing.push(at) }
  }

  missing
}

// No word that has been erased so far gives its reading to any other, even one that's waiting.
pub fn Trail.forget_erased(edit self) {
  claim @set_aside().is_empty()
  claim every words: [Word] { @leads_to(words) == (old self).leads_to(words) }

  for edit slot in @slots { slot.stop_waiting() }
  for edit word in @hidden { word.slot.stop_waiting() }
  @forgotten += @set_aside()
}

fn Slot.stop_waiting(edit self) {
  if @origin == :undecided { @origin = :fresh }
}

fn Trail.shows_every_original(self) -> Bool {
  @set_aside().is_empty() and @hidden.all(word => word.slot.origin is not :original(_))
}

// The words that a line has after an edit, given those that it had `before`.
pub fn carry_over(before: [Word], change: Edit, edit trail: Trail) -> List<Word> {
  spec spellings = change.spellings()
  spec after_caret = change.count_after_caret()
  claim result.size == spellings.size
  claim every at, word in result { word.spelling == spellings[at] }

  // Each word is one of the trail's originals or is new, and no original is forgotten unless
  // it's still in the line.
  claim trail.leads_to(result)
  claim trail.originals == old trail.originals or trail.originals == before
  claim if old trail.leads_to(before) and not old trail.shows_every_original() {
    trail.originals == old trail.originals
  }

  // An edit that only changes capitals, spaces or punctuation leaves every word as it was.
  claim if before.map(word => word.spelling) == spellings { result == before }

  // The words that follow an edit keep their own readings, and so do those wholly in front of it.
  spec most = min(before.size, spellings.size)
  spec growth = spellings.size - before.size
  claim every at in before.size - min(most, after_caret)..before.size {
    if every later in at..before.size { before[later].spelling == spellings[later + growth] } {
      result[at + growth].confirmed == before[at].confirmed or (old trail).is_waiting(at, before)
    }
  }

  claim every at in 0..min(most - after_caret, change.count_in_front()) {
    if every earlier in 0..=at { before[earlier].spelling == spellings[earlier] } {
      result[at].confirmed == before[at].confirmed or (old trail).is_waiting(at, before)
    }
  }

  if not trail.leads_to(before) { trail = Trail(before, change.old_words) }
  touched = change.touched_words(before) else {
    trail.follow(change)
    return before
  }

  // When several words go at once, those that were typed lately count among the twins too.
  Touched { first, old_stop, new_stop } = touched
  if old_stop - first > 1 and trail.shows_every_original() {
    trail = Trail(before, change.old_words)
  }

  trail.replace(first, old_stop, change.spellings()[first..new_stop], change)
  trail.recognize(first, new_stop, change)
  trail.take_back()
  trail.slots.map(slot => trail.word(slot))
}

// The words of a line whose text is the same, but is now read as these spellings. `homes` says
// which word was in each one's place, if any. Those that are spelled differently are set aside.
pub fn carry_in_place(
  before: [Word],
  found: [Located],
  homes: [Int?],
  edit trail: Trail,
) -> List<Word> {
  claim result.size == found.size
  claim trail.originals == before and trail.leads_to(result)

  trail = Trail {
    originals: before,
    slots: found.map(word => Slot { spelling: word.spelling, origin: :fresh }),
    owners: Map(),
  }

  for at, home in homes {
    original = home else continue
    trail.respell(at, original)
    for position in found[at].positions { trail.owners[position] = original }
  }

  trail.slots.map(slot => trail.word(slot))
}

// Keeps up with the letters as they move. A hidden word that loses one is set aside.
fn Trail.follow(edit self, change: Edit) {
  claim @originals == old @originals and @slots == old @slots

  var owners = Map<Int, Int>()
  for position, owner in @owners {
    if change.follow(position) is some(moved) { owners[moved] = owner }
  }

  @owners = owners
  @typed_to = if @typed_to == change.start { change.new_end } else { none }
  @hidden =
    @hidden.filter_map(word => Hidden { ..word, letters: try change.follow_all(word.letters) })
}

// Puts these spellings in place of some words, which are then hidden or set aside.
fn Trail.replace(edit self, start: Int, end: Int, spellings: [Form], change: Edit) {
  require 0 <= start <= end <= @slots.size
  claim @originals == old @originals
  claim @slots.size == start + spellings.size + old @slots.size - end
  claim every at in 0..start { @slots[at] == old @slots[at] }
  claim every at, spelling in spellings { @slots[start + at].spelling == spelling }
  claim every at in end..old @slots.size {
    @slots[at - end + start + spellings.size] == old @slots[at]
  }

  claim every at in start..start + spellings.size {
    @slots[at].origin == :undecided
      and if @slots[at].home is some(home) { end - start == 1 and old @slots[start].home == home }
  }

  var leaving = List<Hidden>()
  for at in start..end {
    // The letters aren't known in a saved copy that was edited by hand.
    letters = change.old_words.get(at) else continue
    if not @is_passed_through(at, letters, change) {
      leaving.push(Hidden { slot: @slots[at], letters })
    }
  }

  // What's typed in front of a word pushes that word along, so it's the last of the new ones.
  var typed = spellings.map(spelling => Slot { spelling, origin: :undecided })
  if end - start == 1 and not typed.is_empty() { typed[typed.size - 1].home = @slots[start].home }
  @slots = @slots[..start] + typed + @slots[end..]
  @hidden += leaving
  @follow(change)
  @typed_to = none
}

// On its way to being typed, hanota is spelled hano. If it held on to an erased hano's reading, a
// real hano that's typed next couldn't have it.
fn Trail.is_passed_through(self, at: Int, letters: Positions, change: Edit) -> Bool {
  @slots[at].origin is :original(_)
    and @typed_to == change.start
    and change.start == change.old_end
    and letters.all(position => position < change.start)
}

// Works out which of these new words have stood in the line before, from their letters.
fn Trail.recognize(edit self, start: Int, end: Int, change: Edit) {
  claim @originals == old @originals and @slots.size == old @slots.size
  claim every at, slot in old @slots {
    @slots[at].spelling == slot.spelling and if not (start <= at < end) { @slots[at] == slot }
  }

  for at in start..end {
    is_back = @bring_back(at, change.new_words[at].positions)
    if not is_back { @mend(at, change.new_words[at].positions) }
    @typed_to = if is_back { none } else { change.new_end }
  }
}

// A hidden word that stands alone again is as it was. Returns whether this is one.
fn Trail.bring_back(edit self, at: Int, letters: Positions) -> Bool {
  spec spelling = old @slots[at].spelling
  claim result
    == any word in old @hidden { word.letters == letters and word.slot.spelling == spelling }
  claim if result { (old @hidden).has(Hidden { slot: @slots[at], letters }) }

  found = @hidden.find_where(
    word => word.letters == letters and word.slot.spelling == @slots[at].spelling
  ) else return false
  @slots[at] = @hidden.remove(found).slot
  true
}

// What's left of a word can get that word's reading back, but never another's.
fn Trail.mend(edit self, at: Int, letters: Positions) {
  claim every position in letters {
    if @owners.get(position) is some(owner) {
      @slots[at].origin == :fresh or @word(@slots[at]).confirmed == @originals[owner].confirmed
    }
  }

  // A new word is only given a reading here if it has that word's letters, or is where it stood.
  claim if @slots[at].origin is :original(mended) and old @slots[at].origin == :undecided {
    old @slots[at].home == mended or letters.any(position => @owners.get(position) == mended)
  }

  owners = letters.filter_map(position => @owners.get(position))
  if owners.is_empty() {
    if @slots[at].home is some(home) { @respell(at, home) }
    return
  }

  @slots[at].origin = :fresh
  reading = @originals[owners[0]].confirmed
  if owners.all(owner => @originals[owner].confirmed == reading) { @respell(at, owners[0]) }
}

// A word that's respelled where it stands, and then mended, is the word that it was.
fn Trail.respell(edit self, at: Int, home: Int) {
  is_mended = @set_aside().has(home) and @originals[home].spelling == @slots[at].spelling
  @slots[at].home = home
  if is_mended { @slots[at].origin = :original(home) }
}

fn Trail.take_back(edit self) {
  claim @originals == old @originals and @slots.size == old @slots.size
  claim every at, slot in old @slots {
    @slots[at].spelling == slot.spelling and if slot.origin != :undecided { @slots[at] == slot }
  }

  // Twins that come back together never change places.
  claim every later in 0..@slots.size {
    every earlier in 0..later { are_in_order(old @slots, @slots, earlier, later) }
  }

  // They do come back once they've all been typed, and those with different readings no sooner.
  claim every at, slot in old @slots {
    if slot.origin == :undecided {
      typed = count_undecided(old @slots, slot.spelling)
      missing = old @set_aside().count(original => @originals[original].spelling == slot.spelling)
      (@slots[at].origin is :original(_))
        == (typed == missing or (typed < missing and are_alike(@originals, slot.spelling)))
    }
  }

  set_aside = @set_aside()
  decided = List.filled_by(@slots.size, at => Slot { ..@slots[at], origin: @decide(at, set_aside) })
  prove every later in 0..decided.size {
    every earlier in 0..later { are_in_order(@slots, decided, earlier, later) }
  } by {
    keeps_order(self, earlier, later, set_aside)
  }

  @slots = decided
}

// Twins are taken back in their old order, once just as many have been typed as are missing. If
// they all had one reading, it doesn't matter which is which, and they needn't wait.
fn Trail.decide(self, at: Int, set_aside: [Int]) -> Origin {
  Slot { spelling, origin, .. } = @slots[at]
  if origin != :undecided { return origin }

  missing = set_aside.filter(original => @originals[original].spelling == spelling)
  typed = count_undecided(@slots, spelling)
  if typed > missing.size { return :fresh }
  if typed < missing.size and not are_alike(@originals, spelling) { return :undecided }
  :original(missing[count_undecided(@slots[..at], spelling)])
}

fn count_undecided(slots: [Slot], spelling: Str) -> Int {
  slots.count(slot => slot.origin == :undecided and slot.spelling == spelling)
}

fn are_alike(words: [Word], spelling: Str) -> Bool {
  claim result == every one in words {
    every other in words {
      if one.spelling == spelling and other.spelling == spelling {
        one.confirmed == other.confirmed
      }
    }
  }

  twins = words.filter(word => word.spelling == spelling)
  twins.all(twin => twin.confirmed == twins[0].confirmed)
}

spec fn are_in_order(before: [Slot], after: [Slot], earlier: Int, later: Int) -> Bool {
  require 0 <= earlier < later < min(before.size, after.size)

  if before[earlier].spelling == before[later].spelling
      and (before[earlier].origin, before[later].origin) == (:undecided, :undecided)
      and after[earlier].origin is :original(first)
      and after[later].origin is :original(second) {
    first < second
  } else {
    true
  }
}

// The later of two twins has more twins in front of it, so it takes a later one of those missing.
proof fn keeps_order(trail: Trail, earlier: Int, later: Int, set_aside: [Int]) {
  require 0 <= earlier < later < trail.slots.size and set_aside == trail.set_aside()

  spec spelling = trail.slots[earlier].spelling
  claim is_rising(set_aside.filter(original => trail.originals[original].spelling == spelling))
  claim if trail.slots[earlier].origin == :undecided {
    count_undecided(trail.slots[..earlier], spelling)
      < count_undecided(trail.slots[..later], spelling)
  }
}

spec fn is_rising(numbers: [Int]) -> Bool {
  every later in 0..numbers.size {
    every earlier in 0..later { numbers[earlier] < numbers[later] }
  }
}
