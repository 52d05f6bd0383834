// What leaves the page, as a file or on the clipboard.
import browser
import unicode
import widgets/toasts

// The file is named after `title`, without anything that a file's name can't hold.
pub fn download(text: Str, title: Str, extension: Str) {
  words = unicode.split_where(title, c => not unicode.is_word_char(c)).filter(word => word != "")
  name = if words.is_empty() { "untitled" } else { words.map(word => Text(word)).join("-") }
  Files.download(File([text], "{name}.{extension}"))
}

pub action copy_text(text: Text) {
  skip if running

  if await Clipboard.write(text) {
    toasts.show("Copied. The columns line up in a fixed-width font, such as Courier.")
  } else {
    toasts.show("This browser wouldn't copy it. Try Download instead.", kind: :error)
  }
}
