// Which of the page's screens is showing.

pub table Screen | label: Str {
  roster         | "Roster"
  swaps          | "Swaps"
  messages       | "Messages"
}

pub var current = Screen.swaps

pub fn show(screen: Screen) { @current = screen }
