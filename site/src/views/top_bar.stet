// The bar along the top of every screen.
import ./story_menu { StoryMenu }

pub view TopBar() {
  <header class="top-bar">
    <h1>
      <span class="logo" aria-hidden="true"><i></i><i></i><i></i><i></i></span>
      <span class="name">"Word Glosses"</span>
    </h1>
    <div class="crumbs"><StoryMenu/></div>
  </header>
}
