// Is false for the second half of a double click, which some controls have to ignore.
pub fn is_first_click(click: PointerEvent) -> Bool { click.click_count < 2 }
