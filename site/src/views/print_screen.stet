// A preview of the printed story.
import icons { Icon }
import ../state/checking
import ./printout { Printout }

pub view PrintScreen() {
  var shows_parts = true

  <div class="print-screen">
    <div class="row tools screen-only">
      <label>
        <input type="checkbox" role="switch" checked={edit @shows_parts}/>"Parts and meanings"
      </label>
      <button class="primary end" on.click={Window.print()}>
        <Icon name={icons.printer}/>"Print this story"
      </button>
    </div>
    <div class="paper"><Printout handout={checking.handout} shows_parts={@shows_parts}/></div>
  </div>
}
