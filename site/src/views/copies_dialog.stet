// Saves the open language to a file, or opens one that was saved.
import icons { Icon }
import uploads
import widgets/dialog
import widgets/toasts
import ../rules/copies
import ../state/changes
import ../state/exports
import ../state/opened

pub view CopiesDialog(on.close) {
  var problem = ""

  fn save() {
    exports.download(
      copies.write(opened.language, opened.stories_as_saved),
      opened.language.name,
      "json",
    )
  }

  action open(file: File) {
    skip if running

    text = await Files.read_text(file)
    saved = copies.read_file(text else "") else {
      @problem = "“{Files.name(file)}” isn't a copy that this page saved, or it's damaged."
      return
    }

    changes.add_language(saved.language, saved.stories)
    toasts.show(
      "Opened {opened.language.name}, with {saved.stories.size.with_noun("story", "stories")}."
    )
    await on.close()
  }

  <dialog.Dialog aria-label="Save or open a copy" on.close={on.close()}>
    <div class="stack">
      <h2>"Save or open a copy"</h2>
      <p>
        "Your work is kept only in this browser, and is lost if its data is cleared. A copy has the {opened.language.name} dictionary and all of its stories, so keep it where only the right people can open it."
      </p>
      <button class="primary" on.click={save()}><Icon name={icons.download}/>"Save a copy"</button>
      <p>"A copy opens as a separate language, so it never replaces anything that's here."</p>
      <uploads.FileButton
        accept=".json"
        multiple={false}
        on.files={for file in value { open(file) }}
      >
        <Icon name={icons.folder_open}/>"Open a copy"
      </uploads.FileButton>
      if @problem != "" { <p class="alert danger" role="alert">{@problem}</p> }
      <div class="row"><button class="ghost end" on.click={on.close()}>"Done"</button></div>
    </div>
  </dialog.Dialog>
}
