// A language, which has one dictionary for all of its stories.
import json { Json }
import ./dictionary { Dictionary }

pub data Language is Json {
  name: Text,
  dictionary: Dictionary,
  // Only the sample is invented. It says so on the screen, and on everything that leaves the page.
  is_invented: Bool = false,
}
