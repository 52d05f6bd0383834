// The bar along the top of every screen.
import icons { Icon }
import widgets/tabs
import ../state/history
import ../state/screens { Screen }
import ./language_menu { LanguageMenu }
import ./story_menu { StoryMenu }

pub view TopBar() {
  <header class="top-bar screen-only">
    <h1>
      <span class="logo" aria-hidden="true"><i></i><i></i><i></i><i></i></span>
      <span class="name">"Word Glosses"</span>
    </h1>
    <div class="crumbs">
      <LanguageMenu/><span class="slash" aria-hidden="true">"/"</span><StoryMenu/>
    </div>
    <tabs.Tabs
      id="screens"
      class="screens"
      aria-label="Screens"
      items={Screen.all}
      selected={screens.current}
      on.select={screens.show(value)}
    >
      view label(screen) { {screen.label} }
    </tabs.Tabs>
    <div class="history">
      <button
        class="ghost icon"
        aria-label="Undo"
        data-tip="Undo"
        disabled={not history.can_undo}
        on.click={history.undo_step()}
      >
        <Icon name={icons.undo_2}/>
      </button>
      <button
        class="ghost icon"
        aria-label="Redo"
        data-tip="Redo"
        disabled={not history.can_redo}
        on.click={history.redo_step()}
      >
        <Icon name={icons.redo_2}/>
      </button>
    </div>
  </header>
}
