// Which of the page's tabs is open.

pub table Screen | label: Str {
  bench          | "Bench"
  debrief        | "Debrief"
  guide          | "How it works"
}

pub var current = Screen.bench

pub fn open(screen: Screen) {
  @current = screen
  Window.scroll_to("top")
}
