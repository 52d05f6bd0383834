// The languages in this browser, to go between.
import icons { Icon }
import widgets/dialog
import widgets/menus
import ../state/changes
import ../state/opened
import ./copies_dialog { CopiesDialog }
import ./language_dialog { LanguageDialog }

type Showing = nothing | new_language | settings(language_id: Text) | copies

var showing = Showing.nothing

pub fn start_language() { @showing = :new_language }

pub fn open_settings() { @showing = :settings(opened.language_id) }

fn close() { @showing = :nothing }

// Another tab may delete the language, and the form would then save onto the one that's open next.
task close_settings_with_their_language {
  run while @showing is :settings(id) and id != opened.language_id

  close()
}

pub view LanguageMenu() {
  <menus.Menu class="ghost crumb" aria-label="Languages">
    view label() {
      <span>{opened.language.name}</span>
      <Icon name={icons.chevron_down}/>
    }
    for language in opened.language_list {
      <menus.RadioItem
        checked={language.id == opened.language_id}
        on.click={opened.open_language(language.id)}
      >
        {language.name}
      </menus.RadioItem>
    }
    <hr/>
    <menus.MenuItem on.click={start_language()}>
      <Icon name={icons.plus}/>"New language"
    </menus.MenuItem>
    <menus.MenuItem on.click={open_settings()}>
      <Icon name={icons.settings_2}/>"Language settings"
    </menus.MenuItem>
    <menus.MenuItem on.click={@showing = :copies}>
      <Icon name={icons.save}/>"Save or open a copy"
    </menus.MenuItem>
    <menus.MenuItem on.click={delete_language()}>
      <Icon name={icons.trash_2}/>"Delete this language"
    </menus.MenuItem>
  </menus.Menu>
  match @showing {
    :nothing => {}
    :new_language => <LanguageDialog is_new on.close={close()}/>
    :copies => <CopiesDialog on.close={close()}/>
    :settings(_) => <LanguageDialog is_new={false} on.close={close()}/>
  }
}

action delete_language() {
  skip if running

  id = copy opened.language_id
  is_sure = await dialog.confirm(
    "Delete {opened.language.name}?",
    detail: "Its dictionary and {opened.stories_as_saved.size.with_noun("story", "stories")} will be removed from this browser.",
    accept: "Delete",
    is_destructive: true,
  )

  // Another tab may have deleted it while the question was open.
  if is_sure and opened.language_id == id { changes.remove_language() }
}
