// What a terminal sends for each key, for the tests of several modules.
pub const up = "\x1b[A"
pub const down = "\x1b[B"
pub const end = "\x1b[F"
pub const home = "\x1b[H"
pub const page_up = "\x1b[5~"
pub const page_down = "\x1b[6~"
pub const escape = "\x1b"
pub const delete = "\x1b[3~"
pub const ctrl_c = "\x03"
pub const ctrl_k = "\x0b"
pub const ctrl_p = "\x10"
pub const ctrl_q = "\x11"
pub const ctrl_t = "\x14"
