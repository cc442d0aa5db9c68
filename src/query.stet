// Reads a selection, such as `{ product(id: "tent") { name variants(first: 3) { stock } } }`, and
// checks it against the schema.
import json
import scan { Scanner }
import ./request { FirstReply }
import ./schema { Argument, Field, Kind }
import ./search { Condition, Order, Scan, Search, SortKey, max_scan }

pub const max_nesting = 12
pub const max_page_size = 100
const default_page_size = 10
const max_name_size = 32

pub type PageSize = Int where 1 <= it <= max_page_size

pub data Selection {
  key: Text,  // the field's name in the answer, which is its alias if it has one
  field: Field,
  id: Text? = none,
  first: PageSize = default_page_size,
  skip: Size = 0,
  search: Search = Search {},
  is_marked: Bool = false,  // It has a `!`, so its object is no use without a value for it.
  children: List<Selection> = [],
}

// Whether its own lookup and its search use only quick sources. Fields inside it may be slow.
pub fn Selection.is_quick(self) -> Bool { @field.source.is_quick and @search.is_quick() }

// Whether its object is held back until it's known. Any other field can be sent as pending. A slow
// field is awaited only if it's marked, since it can't spoil an object that has been sent.
pub fn Selection.is_awaited(self) -> Bool { @is_quick() or @is_marked }

// Whether each awaited field is quick, and so on inside those. If so, an object with these fields
// can be shown without waiting for a slow source. Only a marked slow field that isn't inside
// another slow field can make it false.
pub spec fn awaits_only_quick(selections: [Selection]) -> Bool {
  every selection in selections {
    if selection.is_quick() {
      awaits_only_quick(selection.children)
    } else {
      not selection.is_marked
    }
  }
}

// Whether its error spoils nothing around it. That's so of an unmarked search, even on a list
// that's otherwise required.
pub fn Selection.is_optional(self) -> Bool {
  not @is_marked and (@field.is_optional or not @search.is_empty())
}

// The selections on the store. Only `parse` makes one.
pub type Query { pub readonly selections: List<Selection> }
  claim fits_schema(@selections, :store)

// Whether these are some of this type's fields, with a different key for each, and so on inward.
pub spec fn fits_schema(selections: [Selection], owner: Kind) -> Bool {
  selections.size > 0
    and selections.all_distinct(selection => selection.key)
    and every selection in selections { is_field_of(selection, owner) }
}

pub spec fn is_field_of(selection: Selection, owner: Kind) -> Bool {
  selection.field.owner == owner
    and (selection.field.shape is :by_id(_)) == (selection.id is not none)
    and match selection.field.shape.kind() {
      some(kind) => fits_schema(selection.children, kind)
      none => selection.children.is_empty()
    }
}

const name_letters = ascii_set_where(c => c is 'a'..='z' | 'A'..='Z' | '0'..='9' | '_')
const number_letters = ascii_set("-0123456789")

// Fails with the query's first mistake. A mark is one if it would make the first reply wait for
// more than it should.
pub fn parse(text: Str, first_reply: FirstReply = :quick_fields) -> Query fails scan.ParseError {
  claim if succeeds {
    first_reply is :whole_answer or awaits_only_quick(result.selections)
  }

  var input = scan.new(text)
  allows_slow_marks = first_reply is :whole_answer
  selections = parse_block(edit input, :store, allows_slow_marks) catch TooDeep(_) {
    fail input.error("a query may nest at most {max_nesting} levels")
  }

  input.expect_end()
  Query { selections }
}

fn parse_block(edit input: Scanner, owner: Kind, allows_slow_marks: Bool) -> List<Selection> {
  max_depth max_nesting
  claim if succeeds { fits_schema(result, owner) }
  claim if succeeds { allows_slow_marks or awaits_only_quick(result) }

  input.expect_token("\{")
  var selections = List<Selection>()
  loop {
    start = next_token(edit input)
    selection = parse_selection(edit input, owner, allows_slow_marks)
    if selections.any(earlier => earlier.key == selection.key) {
      fail input.error_at(start, "{selection.key} is selected twice, so give one an alias")
    }

    selections.push(selection)
    _ = input.eat_token(",")
    if input.eat_token("}") { return selections }
  }
}

fn parse_selection(edit input: Scanner, owner: Kind, allows_slow_marks: Bool) -> Selection {
  claim if succeeds { is_field_of(result, owner) }
  claim if succeeds and not allows_slow_marks {
    if result.is_quick() { awaits_only_quick(result.children) } else { not result.is_marked }
  }

  start = next_token(edit input)
  key = parse_name(edit input, "a field")
  label = if input.eat_token(":") { parse_name(edit input, "a field") } else { copy key }
  field = Field.all.first_where(each => each.owner == owner and each.label == label)
    else fail input.error_at(start, "{owner.title} has no field {label}")

  var selection = Selection { key, field }
  if input.eat_token("(") { parse_arguments(edit input, edit selection) }
  if field.shape is :by_id(_) and selection.id is none {
    fail input.error_at(start, "{label} needs an id")
  }

  selection.is_marked = input.eat_token("!")
  if selection.is_marked and owner is :store {
    fail input.error_at(start, "{label} is the store's own field, so it can't be marked")
  }

  if selection.is_marked and not selection.is_quick() and not allows_slow_marks {
    fail input.error_at(start, "{label} is slow, so mark it only with wait or inside a slow field")
  }

  has_block = input.skip_to_token() is some('{')
  if field.shape.kind() is some(kind) {
    if not has_block {
      fail input.error_at(start, "{label} needs a selection of its fields")
    }

    // A slow field comes in a patch, so the marks inside it can't hold the first reply back.
    selection.children =
      parse_block(edit input, kind, allows_slow_marks or not selection.is_quick())
  } else if has_block {
    fail input.error_at(start, "{label} has no fields to select")
  }

  selection
}

fn parse_arguments(edit input: Scanner, edit selection: Selection) {
  claim selection.field == old selection.field and selection.children == old selection.children
  claim selection.field.shape is :by_id(_) or selection.id == old selection.id

  var seen = List<Text>()
  loop {
    start = next_token(edit input)
    name = parse_name(edit input, "an argument")
    if seen.has(name) { fail input.error_at(start, "{name} is given twice") }
    input.expect_token(":")
    if Argument.from_name(name) is some(argument) and selection.field.takes(argument) {
      parse_value(edit input, argument, start, edit selection)
    } else {
      fail input.error_at(start, "{selection.field.label} has no argument {name}")
    }

    seen.push(name)
    _ = input.eat_token(",")
    if input.eat_token(")") { return }
  }
}

// Reads the value of an argument, whose name is at `start`, into the selection.
fn parse_value(edit input: Scanner, argument: Argument, start: Size, edit selection: Selection) {
  name = argument.name
  match argument {
    :id => selection.id =
      parse_text(edit input) else fail input.error_at(start, "id must be a text in quotes")
    :first => selection.first = PageSize.of(parse_int(edit input, name))
      else fail input.error_at(start, "first must be from 1 to {max_page_size}")
    :skip => selection.skip = Size.of(parse_int(edit input, name))
      else fail input.error_at(start, "skip must be from 0 to 2^56")
    :min_cents | :max_cents => {
      cents = parse_int(edit input, name)
      if cents < 0 { fail input.error_at(start, "{name} must be 0 or more") }
      bound: Condition = if argument is :min_cents { :at_least(cents) } else { :at_most(cents) }
      selection.search.add_filter(:product_from_cents, bound)
    }
    :min_stars => {
      stars = parse_int(edit input, name)
      if not 1 <= stars <= 5 { fail input.error_at(start, "min_stars must be from 1 to 5") }
      selection.search.add_filter(:product_stars, :at_least(stars))
    }
    :on_sale => selection.search.add_filter(:product_on_sale, :equals(parse_bool(edit input, name)))
    :in_stock =>
      selection.search.add_filter(:product_in_stock, :equals(parse_bool(edit input, name)))
    :order => selection.search.order = parse_order(edit input) else fail input.error_at(
      start,
      "order must be name, price or stars, in quotes, with - to descend",
    )
    :scan => selection.search.scan = Scan.of(parse_int(edit input, name))
      else fail input.error_at(start, "scan must be from 1 to {max_scan}")
  }
}

fn parse_order(edit input: Scanner) -> Order? {
  text = try parse_text(edit input)
  key = try SortKey.from_name(text.strip_prefix("-") else text)
  Order { key, is_descending: text.starts_with("-") }
}

// Skips any spaces, and returns the offset of what follows them.
fn next_token(edit input: Scanner) -> Size {
  _ = input.skip_to_token()
  input.offset()
}

fn parse_name(edit input: Scanner, expected: Str) -> Text {
  start = next_token(edit input)
  name = input.eat_word(name_letters)
  if name.is_empty() { fail input.error("expected {expected}") }
  if name.size > max_name_size {
    fail input.error_at(start, "a name may have at most {max_name_size} letters")
  }

  name
}

fn parse_int(edit input: Scanner, argument: Str) -> Int {
  start = next_token(edit input)
  input.eat_word(number_letters).to_int()
    else fail input.error_at(start, "{argument} must be a whole number")
}

fn parse_bool(edit input: Scanner, argument: Str) -> Bool {
  start = next_token(edit input)
  match input.eat_word(name_letters) {
    "true" => true
    "false" => false
    else => fail input.error_at(start, "{argument} must be true or false")
  }
}

// Reads a string as JSON writes it.
fn parse_text(edit input: Scanner) -> Text? {
  start = next_token(edit input)
  if not input.eat("\"") { return none }
  while not input.eat("\"") {
    _ = input.eat("\\")
    _ = try input.next()
  }

  json.unquote(input.text_since(start))
}
