// A request is one line: a command, an id of the client's choosing that each reply repeats, and for
// most commands a query.

pub const max_line_size = 16 << 10

const max_id_size = 64

// What the first reply to a request waits for.
pub type FirstReply =
  | quick_fields  // Patches bring the rest.
  | whole_answer

pub table Command | takes_query: Bool | first_reply: FirstReply {
  schema          | false             | :whole_answer
  stats           | false             | :whole_answer
  cost            | true              | :whole_answer
  query           | true              | :quick_fields
  wait            | true              | :whole_answer
}

pub data Request { command: Command, id: Text, query: Text }

fn is_id(word: Str) -> Bool {
  1 <= word.size <= max_id_size
    and word.bytes.all(byte => byte.is_letter() or byte.is_digit() or byte is '-' | '_' | '.')
}

// Returns none if the line isn't a request at all.
pub fn parse(line: [u8]) -> Request? {
  (word, rest) = (try line.utf8()).trim().cut(' ')
  (id, query) = (try rest).trim_start().cut(' ')
  command = try Command.from_name(word)
  if not is_id(id) or (query is not none and not command.takes_query) { return none }
  Request { command, id, query: query else "" }
}

expect parse("schema a-1") == Request { command: :schema, id: "a-1", query: "" }
expect parse("cost 7 a b\r") == Request { command: :cost, id: "7", query: "a b" }
expect parse(each("", "schema", "schema a b", "cost \"a\" b", "drop a")) is none
expect parse("schema {"a".repeat(65)}") is none
