// The story, with the word that's being checked beside it.
import ../state/checking
import ../state/opened
import ./printout { Printout }
import ./progress { Progress }
import ./story_editor { StoryEditor }
import ./word_panel { WordPanel }

pub view StoryScreen() {
  <div class="story-screen screen-only">
    <StoryEditor/>
    <aside>
      <div class="box"><Progress/></div>
      if checking.selected is some(place) and opened.story.word(place) is some(word) {
        <div class="box sheet">
          <WordPanel key="{checking.tile_id(place)} {word.spelling}" place={place} word={word}/>
        </div>
      } else {
        <Guide/>
      }
    </aside>
  </div>

  // The browser's own Print gives the finished story too.
  <div class="paper-only"><Printout handout={checking.handout} shows_parts/></div>
}

view Guide() {
  <section class="guide">
    <h2>"How it works"</h2>
    <ol>
      <li>
        <strong>"Type a sentence."</strong>
        " Each word is split into its prefixes, stem and endings, with a meaning under every part."
      </li>
      <li>
        <strong>"Choose a word"</strong>
        " to confirm its reading. A number on a word says how many there are to choose from."
      </li>
      <li>
        <strong>"A “?” isn't in the dictionary."</strong>
        " Nothing is guessed. Choose the word to add what's missing."
      </li>
      <li><strong>"Write a free translation"</strong>" underneath, and print the story."</li>
    </ol>
    <p>
      "Your work is saved in this browser as you type. To keep a copy in a file, open the “{opened.language.name}” menu at the top."
    </p>
  </section>
}
