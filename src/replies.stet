// What a client is told. A reply is `OK n` and then n lines, or else one line that begins with ERR.

pub const page_size = 50

pub data Reply {
  lines: List<Text> = [],
  next: Text? = none,  // If a listing goes on, this is what to ask for the page after.
}

// Makes a page from a listing's next rows. Pass more than fit, if there are more.
pub fn page<K: Shown + Copy, V: Copy>(rows: [(K, V)], to_line: fn(K, V) -> Text) -> Reply {
  shown = rows.first_items(page_size)
  Reply {
    lines: shown.map(((key, value)) => to_line(key, value)),
    next: if rows.size > page_size { "{rows[page_size - 1].0}" } else { none },
  }
}

pub fn Reply.encode(self) -> Text {
  var text = if @next is some(key) { "OK {@lines.size} next={key}\n" } else { "OK {@lines.size}\n" }
  for line in @lines { text.add("{line}\n") }

  text
}

pub type Code =
  | unknown     // There's no such command.
  | usage       // The command has the wrong arguments.
  | bad         // An argument is malformed or out of range.
  | exists      // The name is taken, or a group would be named after a security outside it.
  | missing     // Nothing has that name.
  | state       // The command needs a draft or a proposal, or needs there to be no draft.
  | pinned      // The draft already has another price for that security.
  | incomplete  // The draft lacks a price, an amount, a target, or the rates for a net amount.
  | range       // The household is worth too much to add up.
  | oversold    // The lot doesn't have that many shares left.
  | restricted  // A protection, a keep or a waiting period forbids it, or the lot isn't yet bought.
  | short       // The proposal doesn't raise the amount.
  | changed     // A lot that's being sold, its account's kind or the tax isn't as the draft saw it.
  | sold        // A plan has sold from the lot, so it can't be removed.
  | full        // A quota has been reached.

// A rejected request changes nothing.
pub data Rejection { code: Code, detail: Text }

pub fn Rejection.new(code: Code, detail: Str) -> Rejection { Rejection { code, detail } }

pub fn Rejection.encode(self) -> Text { "ERR {@code.name} {@detail}\n" }
