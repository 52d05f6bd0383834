// The language's stories, to go between.
import icons { Icon }
import widgets/dialog
import widgets/menus
import ../state/changes
import ../state/opened
import ../state/screens

pub view StoryMenu() {
  <menus.Menu class="ghost crumb" aria-label="Stories">
    view label() {
      <span>{opened.story.name()}</span>
      <Icon name={icons.chevron_down}/>
    }
    for story in opened.story_list {
      <menus.RadioItem checked={story.id == opened.story_id} on.click={open(story.id)}>
        {story.name}
      </menus.RadioItem>
    }
    <hr/>
    <menus.MenuItem on.click={start_story()}><Icon name={icons.plus}/>"New story"</menus.MenuItem>
    <menus.MenuItem on.click={delete_story()}>
      <Icon name={icons.trash_2}/>"Delete this story"
    </menus.MenuItem>
  </menus.Menu>
}

fn open(id: Str) {
  opened.open_story(id)
  screens.show(:story)
}

fn start_story() {
  changes.add_story()
  screens.show(:story)
  Window.focus("title")
}

action delete_story() {
  skip if running

  id = copy opened.story_id
  is_sure =
    await dialog.confirm("Delete “{opened.story.name()}”?", accept: "Delete", is_destructive: true)

  // Another tab may have deleted it while the question was open.
  if is_sure and opened.story_id == id { changes.remove_story() }
}
