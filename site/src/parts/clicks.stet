// The guard against double clicks.

// A button needs this if the second half of a double click would take back what the first did,
// open a second file chooser, or act on whatever has taken the first one's place. A key's press
// counts as a first click.
pub fn is_first_click(click: PointerEvent) -> Bool { click.click_count <= 1 }
