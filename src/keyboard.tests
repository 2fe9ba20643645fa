// What a terminal sends for each key. Tests write Enter as \r and Tab as \t.

pub const backspace = "\x7f"
pub const escape = "\x1b"
pub const shift_tab = "\x1b[Z"
pub const up = "\x1b[A"
pub const down = "\x1b[B"
pub const right = "\x1b[C"
pub const left = "\x1b[D"

pub const undo = "\x15"       // Ctrl-U
pub const restart = "\x12"    // Ctrl-R
pub const new_ring = "\x0e"   // Ctrl-N
pub const open_list = "\x10"  // Ctrl-P
pub const quit = "\x11"       // Ctrl-Q
pub const interrupt = "\x03"  // Ctrl-C

pub const ctrl_a = "\x01"  // The game has no use for this one.
pub const ctrl_h = "\x08"  // Some terminals send this for Backspace.

// A terminal marks where pasted text begins and ends.
pub fn paste(text: Str) -> Text { "\x1b[200~{text}\x1b[201~" }
