// A control that toggles takes only the first click of a double click, which the second would undo.
pub fn is_first_click(event: PointerEvent) -> Bool { event.click_count < 2 }
