// A request is one line: a command, and an id of the client's choosing that each reply repeats.

pub const max_line_size = 16 << 10

const max_id_size = 64

pub type Command = schema

pub data Request { command: Command, id: Text }

fn is_id(word: Str) -> Bool {
  1 <= word.size <= max_id_size
    and word.bytes.all(byte => byte.is_letter() or byte.is_digit() or byte is '-' | '_' | '.')
}

// Returns none if the line isn't a request at all.
pub fn parse(line: [u8]) -> Request? {
  (word, rest) = (try line.utf8()).trim().cut(' ')
  id = (try rest).trim_start()
  if not is_id(id) { return none }
  Request { command: try Command.from_name(word), id }
}

expect parse("schema a-1") == Request { command: :schema, id: "a-1" }
expect parse(each("", "schema", "schema \"a\"", "drop a", "schema {"a".repeat(65)}")) is none
