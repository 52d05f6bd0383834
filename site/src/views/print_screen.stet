// A preview of the printed story.
import icons { Icon }
import ../rules/plain_text
import ../state/checking
import ../state/exports
import ./printout { Printout }

pub view PrintScreen() {
  var shows_parts = true

  live text = plain_text.write(checking.handout, @shows_parts)

  <div class="print-screen">
    <div class="row tools screen-only">
      <label>
        <input type="checkbox" role="switch" checked={edit @shows_parts}/>"Parts and meanings"
      </label>
      <button class="ghost end" on.click={exports.copy_text(@text)}>
        <Icon name={icons.clipboard}/>"Copy as text"
      </button>
      <button class="ghost" on.click={exports.download(@text, checking.handout.title, "txt")}>
        <Icon name={icons.download}/>"Download"
      </button>
      <button class="primary" on.click={Window.print()}>
        <Icon name={icons.printer}/>"Print this story"
      </button>
    </div>
    <div class="paper"><Printout handout={checking.handout} shows_parts={@shows_parts}/></div>
  </div>
}
