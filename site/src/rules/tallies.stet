// How often each reading has been confirmed for each spelling. This is never saved, so it can't
// fall out of step with the stories.
import ./parts { Form, Reading }
import ./stories { Story }

type Counts = Map<Form, Map<Reading, Int>>

// Each batch of stories has its own counts, so adding a story doesn't copy those of the others.
pub type Tally { batches: List<Frozen<Counts>> }

pub fn Tally.new(stories: [Story]) -> Tally { Tally { batches: [] }.including(stories) }

pub fn Tally.times(self, spelling: Form, reading: Reading) -> Int {
  @batches.sum(counts => counts.get(spelling)?.get(reading) else 0)
}

// This tally, with these stories' confirmed words counted too.
pub fn Tally.including(self, stories: [Story]) -> Tally {
  var counts = Counts()
  for story in stories {
    for line in story.lines {
      for word in line.words {
        if word.confirmed is some(reading) {
          counts.get_or_insert(word.spelling, Map()).get_or_insert(reading, 0) += 1
        }
      }
    }
  }

  Tally { batches: @batches + [Frozen.of(counts)] }
}

// The first of these readings that no other has been confirmed more often than.
pub fn Tally.usual(self, spelling: Form, readings: [Reading]) -> Reading? {
  readings.max_by(reading => @times(spelling, reading))
}
