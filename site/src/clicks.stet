// The second click of a double click lands on whatever the first has put there, unread.
pub fn is_deliberate(click: PointerEvent) -> Bool { click.click_count <= 1 }
