// A line's words, as buttons that open their readings.
import icons { Icon }
import widgets/list_keys
import ../rules/glosses { Gloss }
import ../rules/stories { Place }
import ../state/checking
import ./interlinear { Parts, spoken }

// Tab stops at one word in each line, and the arrow keys reach the others.
pub view WordTiles(line_id: Int, words: [Gloss]) {
  live current = if checking.selected is some(place)
      and place.line == line_id
      and place.word < words.size {
    some(place.word)
  } else {
    none
  }

  fn step_from(at: Int, key: KeyEvent) {
    move = list_keys.move_for(key.key, :row) else return
    to = list_keys.item_after(move, at, words.size, :stop, _ => true) else return
    key.prevent_default()
    checking.move_to(Place { line: line_id, word: to })
  }

  <div class="words">
    for at, word in words key at {
      place = Place { line: line_id, word: at }
      <button
        class="plain word"
        id={checking.tile_id(place)}
        data-status={word.status}
        aria-label="{spoken(word.parts)} ({word.status.label})"
        aria-expanded={@current == at}
        tabindex={if at == (@current else 0) { 0 } else { -1 }}
        on.click={checking.open(place)}
        on.keydown={step_from(at, event)}
      >
        <Parts parts={word.parts}/>
        <Marker word={word}/>
      </button>
    }
  </div>
}

view Marker(word: Gloss) {
  if word.status == :to_choose {
    <span class="marker" data-tip="{word.choices} readings to choose from">{word.choices}</span>
  } else if word.differs {
    <span class="marker" data-tip="Confirmed, though the dictionary differs">
      <Icon name={icons.lock}/>
    </span>
  } else if word.status == :confirmed {
    <span class="marker" data-tip="Confirmed"><Icon name={icons.check}/></span>
  }
}
