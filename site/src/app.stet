// A story editor that splits each word into its parts, and sets their meanings beneath them.
import widgets/toasts
import ./state/archive
import ./views/story_screen { StoryScreen }

view Page() {
  <div class="app">
    if not archive.is_loading {
      if archive.language.is_invented {
        <p class="invented">
          <strong>"{archive.language.name} is an invented language."</strong>
          " It was made up for this sample, and isn't any community's language or story."
        </p>
      }
      <main><StoryScreen/></main>
    }
    <toasts.ToastList/>
  </div>
}
