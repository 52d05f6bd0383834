// A story as it goes on paper.
import ../rules/glosses { Gloss }
import ../rules/handouts { Handout, unchosen_symbol }
import ./interlinear { Parts }

pub view Printout(handout: Handout, shows_parts: Bool) {
  <article class="printout">
    <header>
      <h2>{handout.title}</h2>
      for at, detail in handout.details key at { <p>{detail}</p> }
    </header>
    for line in handout.lines {
      <div class="printed-line">
        <span class="count">{line.number}</span>
        if shows_parts and not line.words.is_empty() {
          <div class="printed-words">
            for at, word in line.words key at { <PrintedWord word={word}/> }
          </div>
        } else {
          <p class="typed" translate="no">{line.text}</p>
        }
        if not line.translation.is_blank() { <p class="free">{line.translation}</p> }
      </div>
    }
    if handout.lines.is_empty() { <p>"This story has no lines yet."</p> }
    if shows_parts and not handout.key.is_empty() {
      <dl class="key">
        for at, (short, long) in handout.key key at { <div><dt>{short}</dt><dd>{long}</dd></div> }
      </dl>
    }
  </article>
}

view PrintedWord(word: Gloss) {
  <div class="printed-word">
    <span class="typed" translate="no">
      {word.typed}
      if word.status == :to_choose { <sup>{unchosen_symbol}</sup> }
    </span>
    <Parts parts={word.parts}/>
  </div>
}
