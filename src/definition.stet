// Builds the layouts from a client's commands, and refuses any that could misread a record.
import codec
import ./ebcdic
import ./layout { Field, Layout, Layouts, Span }
import ./number { Usage }
import ./picture { max_record_length }
import ./refusal { Refusal, parse_size }

const max_layouts = 1_000
const max_names = 50_000  // over all of the layouts
const max_name_size = 30  // as in COBOL
const max_code_size = 32

pub type Definition {
  length: Size? = none,
  code: Span? = none,  // where the layouts so far have their type code
  by_code: Map<List<u8>, Layout> = Map(),
  open: Draft? = none,
  names: Size = 0,
}

// A layout that hasn't reached its END.
type Draft {
  name: Text,
  code: List<u8>? = none,
  size: Size = 0,
  fields: List<Field> = [],
  names: Set<Text> = Set(),
}

pub fn Definition.new() -> Definition { Definition {} }

// Applies one command. Returns the layouts if it was START, which ends the definition.
pub fn Definition.apply(edit self, words: [Str]) -> Layouts? fails Refusal {
  length = @length else {
    ["LENGTH", word] = words else fail Refusal { reason: "expected LENGTH first" }
    @length = parse_size(word, max_record_length, "the length")
    return none
  }

  if @open.take() is some(draft) {
    @continue_layout(draft, words, length)
    return none
  }

  match words {
    ["LAYOUT", name] => @begin_layout(name)
    ["START"] => {
      code = @code else fail Refusal { reason: "there are no layouts" }
      return Layouts { length, code, by_code: @by_code }
    }
    else => fail Refusal { reason: "expected LAYOUT name or START" }
  }

  none
}

fn Definition.begin_layout(edit self, name: Str) fails Refusal {
  check_name(name)
  if @by_code.any((_, layout) => layout.name == name) {
    fail Refusal { reason: "there is already a layout named {name}" }
  }

  if @by_code.size >= max_layouts { fail Refusal { reason: "more than {max_layouts} layouts" } }
  @open = Draft { name }
}

fn Definition.continue_layout(edit self, take draft: Draft, words: [Str], length: Size)
    fails Refusal {
  match words {
    ["CODE", word] => @add_code(edit draft, parse_code(word))
    ["FIELD", name, _, ..] => {
      @add_name(edit draft, name)
      draft.add_field(name, words[2], words[3..])
    }
    ["SKIP", size] => _ = draft.allot(parse_size(size, max_record_length, "a skip"))
    ["END"] => return @end_layout(draft, length)
    else => fail Refusal { reason: "expected CODE code, FIELD name picture, SKIP size or END" }
  }

  if draft.size > length {
    fail Refusal { reason: "{draft.name} is longer than {length} bytes" }
  }

  @open = draft
}

fn Definition.add_code(edit self, edit draft: Draft, take code: List<u8>) fails Refusal {
  if draft.code is not none { fail Refusal { reason: "{draft.name} already has a code" } }
  span = draft.allot(code.size)
  if @code is some(earlier) and earlier != span {
    fail Refusal { reason: "every layout's code must have the same place and size" }
  }

  if @by_code.get(code) is some(other) { fail Refusal { reason: "{other.name} has that code" } }
  @code = span
  draft.code = code
}

fn Definition.add_name(edit self, edit draft: Draft, name: Str) fails Refusal {
  check_name(name)
  if not draft.names.add(name) { fail Refusal { reason: "the name {name} is used twice" } }
  if @names >= max_names { fail Refusal { reason: "more than {max_names} fields" } }
  @names += 1
}

// A layout has to account for every byte, since a field left out would shift all that follow it.
fn Definition.end_layout(edit self, take draft: Draft, length: Size) fails Refusal {
  code = draft.code else fail Refusal { reason: "{draft.name} has no CODE" }
  if draft.size != length {
    fail Refusal { reason: "{draft.name} covers {draft.size} of the record's {length} bytes" }
  }

  @by_code[code] = Layout { name: draft.name, fields: draft.fields }
}

// Returns the span of the next `size` bytes.
fn Draft.allot(edit self, size: Size) -> Span {
  span = Span { offset: @size, size }
  @size += size
  span
}

fn Draft.add_field(edit self, name: Str, picture_word: Str, options: [Str]) fails Refusal {
  usage: Usage = match options {
    [] => :zoned
    ["PACKED"] => :packed
    else => fail Refusal { reason: "expected PACKED or nothing after the picture" }
  }

  parsed = picture.parse(picture_word, usage)
  span = @allot(parsed.size())
  @fields.push(Field { name, span, picture: parsed })
}

fn check_name(name: Str) fails Refusal {
  is_plain = name.bytes.all(byte => byte.is_letter() or byte.is_digit() or byte is '-' | '_')
  if not is_plain or name.size > max_name_size {
    fail Refusal { reason: "a name has at most {max_name_size} letters, digits, - and _" }
  }
}

// Reads a type code, which is either text or hex such as X'01'.
fn parse_code(word: Str) -> List<u8> fails Refusal {
  code = if word.strip_prefix("X'")?.strip_suffix("'") is some(hex) {
    codec.from_hex(hex)
  } else {
    ebcdic.encode(word)
  }

  if code is some(bytes) and 1 <= bytes.size <= max_code_size { return bytes }
  fail Refusal { reason: "a code is 1 to {max_code_size} bytes, as text or as hex such as X'01'" }
}
