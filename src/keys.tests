// What a terminal sends for the keys that tests press. Enter is \r, and Tab is \t.

pub const up = "\x1b[A"
pub const down = "\x1b[B"
pub const right = "\x1b[C"
pub const left = "\x1b[D"
pub const page_up = "\x1b[5~"
pub const page_down = "\x1b[6~"
pub const escape = "\x1b"
pub const backspace = "\x7f"
pub const ctrl_c = "\x03"

// Opens the line unless it's open, and replaces what's in it.
pub fn rewrite(value: Str) -> Text { "\t\x05\x15{value}" }
