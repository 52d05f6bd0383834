// How many of the story's words are settled, and a way to the next that isn't.
import icons { Icon }
import ../rules/glossed_story { count_words }
import ../rules/glosses { Status }
import ../state/checking

pub view Progress() {
  live counts = Status.all.map(status => (status, count_words(checking.lines, status)))

  <section class="progress" aria-label="Progress">
    <div class="meter" aria-hidden="true">
      for (status, count) in @counts if count > 0 key status {
        <span data-status={status} style.flex-grow="{count}"></span>
      }
    </div>
    <ul>
      for (status, count) in @counts key status {
        <li data-status={status}><strong>{count}</strong>" {status.label}"</li>
      }
    </ul>
    <button class="primary" disabled={checking.next is none} on.click={checking.open_next()}>
      "Next word to check"
      <Icon name={icons.arrow_right}/>
    </button>
  </section>
}
