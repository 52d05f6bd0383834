// What has become of each word since the writer came into the line they're typing.
import ../rules/lines { Line }
import ../rules/trails { Trail }

// `text` is the line as the last key left it.
pub data Followed { story_id: Text, line_id: Int, text: Text, trail: Trail }

pub var current: Followed? = none

// A trail is no use for another line, or for one that something else has changed.
pub fn trail_for(story_id: Str, line: Line) -> Trail {
  last = @current else return Trail()
  is_same = last.story_id == story_id and last.line_id == line.id and last.text == line.text
  if is_same { last.trail } else { Trail() }
}

pub fn keep(followed: Followed) { @current = followed }

pub fn forget() { @current = none }

// For Undo and Redo. A word that had all its letters then can still come back, but no erased one.
pub fn go_back_to(earlier: Followed?) {
  @current = earlier
  if edit @current is some(followed) { followed.trail.forget_erased() }
}
