// Reads the values that tests write, or find in replies, as text.
import time

pub fn date(text: Str) -> time.Date { time.Date.read(text) else panic("that isn't a date") }

// Returns the value of `name=value` in a line of a reply.
pub fn field(line: Str, name: Str) -> Text {
  line.words().filter_map(word => word.strip_prefix("{name}=")).first() else panic("no such field")
}
