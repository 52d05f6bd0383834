// Which screen is showing.
pub table Screen | label: Str {
  story          | "Story"
  dictionary     | "Dictionary"
  order          | "Part order"
  print          | "Print"
}

pub var current = Screen.story

pub fn show(screen: Screen) { @current = screen }
