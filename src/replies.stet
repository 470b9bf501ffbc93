// What a client is told. A reply is `OK n` and then n lines, or else one line that begins with ERR.

pub data Reply { lines: List<Text> = [] }

pub fn Reply.encode(self) -> Text {
  var text = "OK {@lines.size}\n"
  for line in @lines { text.add("{line}\n") }

  text
}

pub type Code =
  | unknown  // There's no such command.
  | usage    // The command has the wrong arguments.
  | bad      // An argument is malformed or out of range.
  | exists   // The name is taken.
  | full     // A quota has been reached.

// A rejected request changes nothing.
pub data Rejection { code: Code, detail: Text }

pub fn Rejection.new(code: Code, detail: Str) -> Rejection { Rejection { code, detail } }

pub fn Rejection.encode(self) -> Text { "ERR {@code.name} {@detail}\n" }
