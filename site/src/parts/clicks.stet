// Some buttons are replaced by another as they're pressed, such as the next row's Remove. Those
// ignore the second half of a double click, which was never meant for them.
pub fn is_first_click(event: PointerEvent) -> Bool { event.click_count <= 1 }
