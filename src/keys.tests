// What a terminal sends for the keys that tests press.
pub const up = "\x1b[A"
pub const down = "\x1b[B"
pub const left = "\x1b[D"
pub const right = "\x1b[C"
pub const page_up = "\x1b[5~"
pub const page_down = "\x1b[6~"
pub const home = "\x1b[H"
pub const end = "\x1b[F"
pub const ctrl_home = "\x1b[1;5H"
pub const ctrl_end = "\x1b[1;5F"
pub const escape = "\x1b"
pub const ctrl_c = "\x03"
pub const quit = "\x11"
pub const save = "\x13"
pub const discard = "\x04"
pub const overwrite = "\x0f"
pub const redo = "\x19"
pub const undo = "\x1a"
pub const backspace = "\x7f"
pub const delete = "\x1b[3~"
pub const next_problem = "\x0e"
pub const previous_problem = "\x10"
pub const export = "\x05"
pub const find = "\x06"
pub const cut = "\x0b"
pub const paste = "\x15"
pub const f1 = "\x1bOP"
pub const f2 = "\x1bOQ"
pub const f3 = "\x1bOR"
pub const f4 = "\x1bOS"
pub const f5 = "\x1b[15~"

pub fn pasted(text: Str) -> Text { "\x1b[200~{text}\x1b[201~" }

// The keys that are used in writing, and a paste of each character of ASCII but Escape.
pub fn writing() -> List<Text> {
  ascii = List.filled_by(127, code => "{Char(u8(code))}")
  moves = [up, down, left, right, page_up, page_down, home, end]
  ascii[32..]
    + ["é", "日", "\r", "\n", "\t", backspace, delete, cut, paste]
    + moves.map(key => copy key)
    + ascii.filter(char => char != escape).map(char => pasted(char))
}
