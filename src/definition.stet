// Reads the commands that come before START, which describe an extract's layouts and pins.
import ./builder { Builder, Catalog }
import ./copybook { Copybooks }
import ./copying
import ./layout { Counter, Kind, Layouts, Role, Room }
import ./names { check_name }
import ./number { Usage }
import ./picture
import ./pins { Pins }
import ./refusal { Refusal }
import ./selection { Selection }
import ./sizes { parse_size }

pub type Definition {
  catalog: Catalog? = none,  // once LENGTH has come
  open: OpenLayout? = none,
  copybooks: Copybooks = Copybooks.new(),
  pins: Pins = Pins.new(),
}

// A layout that hasn't reached its END. A typed one is built as its commands come. One from a
// copybook is built at its END, since its commands may come in any order.
type OpenLayout = typed(Builder) | copied(Selection)

pub fn Definition.new() -> Definition {
  claim result.is_sound()

  Definition {}
}

// Applies one line. Returns the layouts if it was START, which ends the definition.
pub fn Definition.apply(edit self, text: Str, line: Int) -> Layouts? fails Refusal {
  proved require @is_sound()
  claim if succeeds { @is_sound() }
  claim if succeeds and result is some(layouts) { layouts.are_sound() }
  claim if succeeds and result is some(layouts) {
    every _, layout in layouts.by_code { layout.body.uses_every_category() }
  }

  // COBOL has its own comments, and a # may be part of a sequence number.
  if @copybooks.is_open() {
    @copybooks.add_line(text, line)
    return none
  }

  if not is_command(text) { return none }
  words = text.words().list()
  edit catalog = @catalog else {
    ["LENGTH", word] = words else fail Refusal { reason: "expected LENGTH first" }
    @catalog = Catalog.new(parse_size(word, "the length"))
    return none
  }

  if words is ["END"] and @open is some(open) and not open.is_in_group() {
    (@open.take() else panic("a layout is open")).finish(edit catalog)
    return none
  }

  if edit @open is some(open) {
    open.apply(edit catalog, words, line)
    return none
  }

  match words {
    ["COPYBOOK"] => @copybooks.begin()
    ["LAYOUT", name, kind] => @open = :typed(Builder.new(name, parse_heading(catalog, name, kind)))
    ["LAYOUT", name, word, "FROM", record] => {
      kind = parse_heading(catalog, name, word)
      @open = :copied(Selection { name, kind, record: @copybooks.find(record) })
    }
    ["PIN", ..] => @pins.add(text.trim().trim_prefix("PIN").trim())
    ["START"] => return catalog.take_layouts(@pins.categories)
    else => fail Refusal {
      reason: "expected LAYOUT name kind [FROM record], COPYBOOK, PIN category or START",
    }
  }

  none
}

// False for a blank line or a comment.
pub fn is_command(line: Str) -> Bool {
  not line.is_blank() and not line.trim_start().starts_with("#")
}

// Checks the name and the kind on a LAYOUT line, and returns the kind.
fn parse_heading(catalog: Catalog, name: Str, word: Str) -> Kind fails Refusal {
  check_name(name)
  kind = Kind.for_word(word) else fail Refusal { reason: "a layout's kind is {Kind.choices()}" }
  catalog.check_new_layout(name)
  kind
}

fn OpenLayout.is_in_group(self) -> Bool { self is :typed(builder) and builder.is_in_group() }

// Applies any command but the layout's own END.
fn OpenLayout.apply(edit self, edit catalog: Catalog, words: [Str], line: Int) fails Refusal {
  proved require catalog.is_sound() and @is_sound(catalog.room())
  claim if succeeds { catalog.is_sound() and @is_sound(catalog.room()) }

  match edit self {
    :typed(builder) => apply_typed(edit builder, edit catalog, words)
    :copied(selection) => selection.apply(words, line)
  }
}

fn OpenLayout.finish(take self, edit catalog: Catalog) fails Refusal {
  proved require catalog.is_sound() and @is_sound(catalog.room())
  claim if succeeds { catalog.is_sound() }

  match take self {
    :typed(builder) => builder.finish(edit catalog)
    :copied(selection) => copying.add_layout(edit catalog, selection)
  }
}

fn apply_typed(edit builder: Builder, edit catalog: Catalog, words: [Str]) fails Refusal {
  proved require catalog.is_sound() and builder.is_sound(catalog.room())
  claim if succeeds { catalog.is_sound() and builder.is_sound(catalog.room()) }

  match words {
    ["CODE", word] => builder.add_code(edit catalog, layout.parse_code(word))
    ["FIELD", name, _, ..] => {
      builder.names.add_typed(name)
      catalog.count_member()
      (usage, role) = parse_field_options(words[3..])
      builder.add_field(edit catalog, name, picture.parse(words[2], usage), role)
    }
    ["GROUP", name, _, ..] => {
      builder.names.add_typed(name)
      catalog.count_member()
      times = parse_size(words[2], "a group's repeat")
      builder.begin_group(name, times, parse_counter(builder, words[3..]))
    }
    ["SKIP", size] => builder.skip(parse_size(size, "a skip"))
    ["END"] => builder.end_group()
    else => fail Refusal {
      reason: "expected CODE code, FIELD name picture, GROUP name times, SKIP size or END",
    }
  }

  builder.check_length(catalog.length)
}

fn parse_counter(builder: Builder, options: [Str]) -> Counter? fails Refusal {
  if options.is_empty() { return none }
  ["USING", name] = options
    else fail Refusal { reason: "expected USING field or nothing after the repeat" }
  builder.find_counter(least: 0, is_wanted: each => each == name)
    else fail Refusal { reason: "USING must name an earlier whole number at the group's own level" }
}

fn parse_field_options(options: [Str]) -> (Usage, Role?) fails Refusal {
  usage: Usage = match options {
    ["PACKED", ..] => :packed
    ["BINARY", ..] => :binary
    else => :zoned
  }

  rest = if usage is :zoned { options } else { options[1..] }
  if rest.is_empty() { return (usage, none) }
  if rest is [word] and Role.for_word(word) is some(role) { return (usage, role) }

  fail Refusal { reason: "expected [PACKED or BINARY] [{Role.choices()}] after the picture" }
}

// This holds between commands, until one is refused.
pub spec fn Definition.is_sound(self) -> Bool {
  catalog = @catalog else return @open is none
  catalog.is_sound() and (@open is not some(open) or open.is_sound(catalog.room()))
}

spec fn OpenLayout.is_sound(self, room: Room) -> Bool {
  self is not :typed(builder) or builder.is_sound(room)
}
