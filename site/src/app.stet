// A story editor that splits each word into its parts, and sets their meanings beneath them.
import widgets/dialog
import widgets/shortcuts
import widgets/tabs
import widgets/toasts
import widgets/tooltips
import ./rules/lines { Line }
import ./rules/stories { Story }
import ./rules/upgrades { LineV1, WordBeforeJobs }
import ./rules/words { Word }
import ./state/archive
import ./state/changes
import ./state/checking
import ./state/history
import ./state/opened
import ./state/screens
import ./state/startup
import ./views/dictionary_screen { DictionaryScreen }
import ./views/language_dialog { LanguageDialog }
import ./views/language_menu { start_language }
import ./views/order_screen { OrderScreen }
import ./views/print_screen { PrintScreen }
import ./views/story_screen { StoryScreen }
import ./views/top_bar { TopBar }
import ./views/word_panel { WordPanel }

// Changing the dictionary leaves the stories as they were. Only the story's own screen edits a
// story, and the one dictionary change that it can make is `add_and_confirm`.
claim never uses changes.change_story except [StoryScreen]

claim never uses changes.change_language except [
  DictionaryScreen,
  OrderScreen,
  LanguageDialog,
  checking.add_and_confirm,
]

// Only the word panel unconfirms a word, or confirms one that may have a reading already. An
// upgrade only puts back the readings that were saved.
claim never uses Word.unconfirm except [WordPanel]

claim never uses Word.confirm except [
  WordPanel,
  Story.confirm_everywhere,
  Line.confirm_only_readings,
  LineV1.upgraded,
  WordBeforeJobs.upgraded,
]

// No story is deleted until someone has said yes.
claim before changes.remove_story() { dialog.confirm returned true }
claim before changes.remove_language() { dialog.confirm returned true }

// Nothing goes around those claims by writing to a saved record itself.
claim never uses archive.edit_story except [changes.change_story]
claim never uses archive.edit_language except [changes.change_language, startup.give_boxes]
claim never uses archive.erase_story except [changes.remove_story, changes.remove_language]
claim never uses archive.erase_language except [changes.remove_language]
claim never uses archive.restore except [history.undo_step, history.redo_step]

type Command = undo | redo

const commands = [
  shortcuts.Command { id: Command.undo, label: "Undo", keys: "mod+z" },
  shortcuts.Command { id: Command.redo, label: "Redo", keys: "mod+shift+z" },
]

task start_each_screen_at_its_top {
  restart on screens.current, opened.story_id

  Window.scroll_to("top")
}

view Page() {
  var listener = shortcuts.Listener()

  fn press(key: KeyEvent) {
    command = @listener.press(key, commands) else return
    match command {
      :undo => history.undo_step()
      :redo => history.redo_step()
    }
  }

  <div id="top" on.keydown={press(event)}>
    if not archive.is_loading {
      <TopBar/>
      // A printed story has its own label.
      <div class.screen-only={screens.current is :story | :print}><Notices/></div>
      <main>
        <tabs.Panel id="screens" key={opened.language_id}>
          match screens.current {
            :story => <StoryScreen/>
            :dictionary => <DictionaryScreen/>
            :order => <OrderScreen/>
            :print => <PrintScreen/>
          }
        </tabs.Panel>
      </main>
    }
    <dialog.ConfirmDialog/>
    <toasts.ToastList/>
    <tooltips.Tooltips/>
  </div>
}

view Notices() {
  if opened.language.is_invented {
    <p class="notice">
      <strong>"{opened.language.name} is an invented language."</strong>
      " It was made up for this sample, and isn't any community's language or story. "
      <button class="link" on.click={start_language()}>"Start your own language"</button>
    </p>
  }
  if archive.is_unavailable {
    <p class="notice" role="alert">
      "This browser can't keep your work, so save a copy before you leave."
    </p>
  }
  if archive.unreadable_count > 0 {
    <p class="notice" role="alert">
      "{archive.unreadable_count.with_noun("saved item", "saved items")} couldn't be read. Nothing has been erased."
    </p>
  }
}
