// What a terminal sends for each key. Tests write Enter as \r, and Tab as \t.
pub const up = "\x1b[A"
pub const down = "\x1b[B"
pub const right = "\x1b[C"
pub const left = "\x1b[D"
pub const home = "\x1b[H"
pub const end = "\x1b[F"
pub const page_up = "\x1b[5~"
pub const page_down = "\x1b[6~"
pub const delete = "\x1b[3~"
pub const backspace = "\x7f"
pub const shift_tab = "\x1b[Z"
pub const ctrl_u = "\x15"

// Send this last, since before a letter it means Alt.
pub const escape = "\x1b"

pub fn pasted(text: Str) -> Text { "\x1b[200~{text}\x1b[201~" }
