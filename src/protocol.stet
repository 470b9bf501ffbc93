// Parses a line into a request. README.md describes the commands.
import ./names { Name }
import ./replies { Rejection }

pub type Request = change(household: Name, Change)

// A change to a household's saved records.
pub type Change = | create

table Verb  | arguments: Str {
  household | "name"
}

// Reads `AUTH token`, which has to be a connection's first line.
pub fn parse_token(line: [u8]) -> Text? {
  [verb, token] = (try line.utf8()).words().list() else return none
  if verb.equals_no_case_ascii("auth") { token } else { none }
}

pub fn parse(line: [u8]) -> Request {
  text = line.utf8() else fail Rejection(:unknown, "command")
  words = text.words().list()
  verb = parse_verb(words.first() else "") else fail Rejection(:unknown, "command")
  match (verb, words[1..]) {
    (:household, [name]) => :change(parse_name(name), :create)
    else => fail Rejection(:usage, "{verb.name.upper_ascii()} {verb.arguments}".trim_end())
  }
}

fn parse_verb(word: Str) -> Verb? { Verb.from_name(word.lower_ascii()) }

fn parse_name(word: Str) -> Name { Name.of(word) else fail Rejection(:bad, "name") }
