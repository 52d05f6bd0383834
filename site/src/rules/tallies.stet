// How often each reading has been confirmed for each spelling. This is never saved, so it can't
// fall out of step with the stories.
import ./lines { Line }
import ./parts { Form, Reading }
import ./stories { Story }
import ./words { Word }

// How many of these stories' words have this spelling, and are confirmed with this reading.
spec fn times_confirmed(stories: [Story], spelling: Form, reading: Reading) -> Int {
  stories.sum(story => times_in_lines(story.lines, spelling, reading))
}

spec fn times_in_lines(lines: [Line], spelling: Form, reading: Reading) -> Int {
  lines.sum(line => times_in_words(line.words, spelling, reading))
}

spec fn times_in_words(words: [Word], spelling: Form, reading: Reading) -> Int {
  words.count(word => word.spelling == spelling and word.confirmed == reading)
}

type Counts = Map<Form, Map<Reading, Int>>

fn look_up(counts: Counts, spelling: Form, reading: Reading) -> Int {
  counts.get(spelling)?.get(reading) else 0
}

// Each batch of stories has its own counts, so adding a story doesn't copy those of the others.
pub type Tally { batches: List<Frozen<Counts>> }

// What `times` gives, in a form that claims can add to.
spec fn Tally.total(self, spelling: Form, reading: Reading) -> Int {
  @batches.sum(counts => look_up(counts, spelling, reading))
}

pub fn Tally.times(self, spelling: Form, reading: Reading) -> Int {
  claim result == @total(spelling, reading)

  @batches.sum(counts => look_up(counts, spelling, reading))
}

pub fn Tally.new(stories: [Story]) -> Tally {
  claim every spelling: Form, reading: Reading {
    result.total(spelling, reading) == times_confirmed(stories, spelling, reading)
  }

  Tally { batches: [] }.including(stories)
}

// This tally, with these stories' confirmed words counted too.
pub fn Tally.including(self, stories: [Story]) -> Tally {
  claim every spelling: Form, reading: Reading {
    result.total(spelling, reading)
      == @total(spelling, reading) + times_confirmed(stories, spelling, reading)
  }

  var counts = Counts()
  for at, story in stories {
    invariant every spelling: Form, reading: Reading {
      look_up(counts, spelling, reading) == times_confirmed(stories[..at], spelling, reading)
    }

    count_lines(edit counts, story.lines)
  }

  Tally { batches: @batches + [Frozen.of(counts)] }
}

fn count_lines(edit counts: Counts, lines: [Line]) {
  for at, line in lines {
    invariant every spelling: Form, reading: Reading {
      look_up(counts, spelling, reading)
        == look_up(old counts, spelling, reading) + times_in_lines(lines[..at], spelling, reading)
    }

    count_words(edit counts, line.words)
  }
}

fn count_words(edit counts: Counts, words: [Word]) {
  for at, word in words {
    invariant every spelling: Form, reading: Reading {
      look_up(counts, spelling, reading)
        == look_up(old counts, spelling, reading) + times_in_words(words[..at], spelling, reading)
    }

    if word.confirmed is some(own) {
      counts.get_or_insert(word.spelling, Map()).get_or_insert(own, 0) += 1
    }
  }
}

pub fn Tally.usual(self, spelling: Form, readings: [Reading]) -> Reading? {
  claim (result is none) == readings.is_empty()
  claim if result is some(chosen) { @is_usual(chosen, spelling, readings) }

  readings.max_by(reading => @times(spelling, reading))
}

// Whether it's been confirmed as often as any of the readings, and more often than those before it.
pub spec fn Tally.is_usual(self, chosen: Reading, spelling: Form, readings: [Reading]) -> Bool {
  most = @total(spelling, chosen)
  every other in readings { @total(spelling, other) <= most } and any at, reading in readings {
    reading == chosen and every earlier in readings[..at] { @total(spelling, earlier) < most }
  }
}
