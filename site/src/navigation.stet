// Where in the page the person is.
import ./store

pub table Screen | label: Str {
  outline        | "Outline"
  listings       | "Listings"
  shoot          | "Shoot day"
  cameras        | "Camera views"
  range          | "Range"
}

pub var screen = Screen.outline

var chosen: Int? = none

// The row that's open in the outline, or none for the whole range. Undo may have taken it away.
pub live selected = if @chosen is some(id) and store.catalog.node(id) is not none {
  @chosen
} else {
  none
}

pub fn go_to(next: Screen) { @screen = next }

pub fn select(id: Int?) { @chosen = id }

// Opens a row from anywhere in the page, and scrolls up to it.
pub fn open_row(id: Int?) {
  @chosen = id
  @screen = :outline
  Window.scroll_to("top")
}
