// Builds the layouts from a client's commands, and refuses any that could misread a record.
part copying

import ./copybook { Copybooks }
import ./entry { Depending }
import ./item { Item }
import ./layout { Block, Counter, Field, Group, Kind, Layout, Layouts, Role, Room, Span }
import ./money
import ./names { check_name }
import ./number { Format, Places, Usage }
import ./picture { Picture }
import ./pins { Pins }
import ./refusal { Refusal }
import ./selection { Purpose, Selection }
import ./sizes { parse_size }
import ./storage

const max_layouts = 1_000
const max_members = 50_000  // fields and groups, over all of the layouts
const max_category_size = 64
const max_nesting = 7  // groups within groups, as in COBOL

pub type Definition {
  length: Size? = none,
  code: Span? = none,  // where the layouts so far have their type code
  by_code: Map<List<u8>, Layout> = Map(),
  open: OpenLayout? = none,
  selection: Selection? = none,  // if the open layout's parts come from a copybook
  members: Size = 0,
  copybooks: Copybooks = Copybooks.new(),
  pins: Pins = Pins.new(),

  // The most digits that any amount or sum has before its point, and after it.
  whole_digits: Int = 0,
  places: Places = 0,
}

// A layout that hasn't reached its END.
type OpenLayout {
  name: Text,
  kind: Kind,
  code: List<u8>? = none,
  scope: Scope = Scope {},  // the innermost block that is open
  groups: List<OpenGroup> = [],
}

type Scope { block: Block = Block {}, names: Set<Text> = Set() }

// A group that hasn't reached its END, and the scope to go back to when it does.
type OpenGroup { name: Text, times: Size, counter: Counter?, outer: Scope }

pub fn Definition.new() -> Definition {
  claim result.is_sound()

  Definition {}
}

// Applies one line. Returns the layouts if it was START, which ends the definition.
pub fn Definition.apply(edit self, text: Str, line: Int) -> Layouts? fails Refusal {
  proved require @is_sound()
  claim if succeeds { @is_sound() }
  claim if succeeds and result is some(layouts) { layouts.are_sound() }
  claim if succeeds and result is some(layouts) {
    every _, layout in layouts.by_code { layout.body.uses_every_category() }
  }

  // COBOL has its own comments, and a # may be part of a sequence number.
  if @copybooks.is_open() {
    @copybooks.add_line(text, line)
    return none
  }

  if not is_command(text) { return none }
  words = text.words().list()
  length = @length else {
    ["LENGTH", word] = words else fail Refusal { reason: "expected LENGTH first" }
    @length = parse_size(word, "the length")
    return none
  }

  if @open.take() is some(open) {
    if @selection.take() is some(selection) {
      @continue_copied_layout(open, selection, words, line, length)
    } else {
      @continue_layout(open, words, length)
    }

    return none
  }

  match words {
    ["COPYBOOK"] => @copybooks.begin()
    ["LAYOUT", name, kind] => @begin_layout(name, kind)
    ["LAYOUT", name, kind, "FROM", record] => {
      @begin_layout(name, kind)
      @selection = Selection { record: @copybooks.find(record) }
    }
    ["PIN", ..] => @pins.add(text.trim().trim_prefix("PIN").trim())
    ["START"] => {
      code = @code else fail Refusal { reason: "there are no layouts" }
      return Layouts { length, code, by_code: @by_code, places: @places, pins: @pins.categories }
    }
    else => fail Refusal {
      reason: "expected LAYOUT name kind [FROM record], COPYBOOK, PIN category or START",
    }
  }

  none
}

// False for a blank line or a comment.
pub fn is_command(line: Str) -> Bool {
  not line.is_blank() and not line.trim_start().starts_with("#")
}

fn Definition.begin_layout(edit self, name: Str, kind_word: Str) fails Refusal {
  check_name(name)
  kind = Kind.for_word(kind_word)
    else fail Refusal { reason: "a layout's kind is {Kind.choices()}" }
  if @by_code.any((_, layout) => layout.name == name) {
    fail Refusal { reason: "there is already a layout named {name}" }
  }

  if @by_code.size >= max_layouts { fail Refusal { reason: "more than {max_layouts} layouts" } }
  @open = OpenLayout { name, kind }
}

fn Definition.continue_layout(edit self, take open: OpenLayout, words: [Str], length: Size)
    fails Refusal {
  proved require @is_sound() and open.is_sound(@room()) and @length == length and @open is none
  claim if succeeds { @is_sound() }

  match words {
    ["CODE", word] => @add_code(edit open, layout.parse_code(word))
    ["FIELD", name, _, ..] => {
      @add_name(edit open, name)
      (usage, role) = parse_field_options(words[3..])
      @add_field(edit open, name, picture.parse(words[2], usage), role)
    }
    ["GROUP", name, _, ..] => {
      @add_name(edit open, name)
      times = parse_size(words[2], "a group's repeat")
      open.begin_group(name, times, open.scope.parse_counter(words[3..]))
    }
    ["SKIP", size] => _ = open.scope.allot(parse_size(size, "a skip"))
    ["END"] if not open.groups.is_empty() => open.end_group()
    ["END"] => return @end_layout(open, length)
    else => fail Refusal {
      reason: "expected CODE code, FIELD name picture, GROUP name times, SKIP size or END",
    }
  }

  open.check_length(length)
  @open = open
}

fn Definition.add_code(edit self, edit open: OpenLayout, take code: List<u8>) fails Refusal {
  if open.code is not none { fail Refusal { reason: "{open.name} already has a code" } }
  if not open.groups.is_empty() { fail Refusal { reason: "CODE can't be in a group" } }
  span = open.scope.allot(code.size)
  if @code is some(earlier) and earlier != span {
    fail Refusal { reason: "every layout's code must have the same place and size" }
  }

  if @by_code.get(code) is some(other) { fail Refusal { reason: "{other.name} has that code" } }
  @code = span
  open.code = code
}

fn Definition.add_field(edit self, edit open: OpenLayout, name: Str, parsed: Picture, role: Role?)
    fails Refusal {
  proved require @is_sound() and open.is_sound(@room()) and @open is none
  claim if succeeds { @is_sound() and open.is_sound(@room()) }

  if role is some(given) {
    open.check_role(given, parsed)
    if given is :amount | :sum and parsed is :number(format) { @make_room_for(format) }
  }

  span = open.scope.allot(parsed.size())
  field = Field { name, span, picture: parsed, role }
  if role == :category { open.scope.block.category = field }
  open.scope.block.members.push(:field(field))
}

// Amounts and sums are compared at the finest of their places, where each still has to fit.
fn Definition.make_room_for(edit self, format: Format) fails Refusal {
  @whole_digits = max(@whole_digits, format.digits - format.places)
  @places = max(@places, format.places)
  if @whole_digits + @places > money.max_digits {
    fail Refusal { reason: "amounts and sums span more than {money.max_digits} digits together" }
  }
}

fn Definition.add_name(edit self, edit open: OpenLayout, name: Str) fails Refusal {
  check_name(name)
  if not open.scope.names.add(name) { fail Refusal { reason: "the name {name} is used twice" } }
  @count_member()
}

fn Definition.count_member(edit self) fails Refusal {
  if @members >= max_members {
    fail Refusal { reason: "more than {max_members} fields and groups" }
  }

  @members += 1
}

// A layout has to account for every byte, since a field left out would shift all that follow it.
fn Definition.end_layout(edit self, take open: OpenLayout, length: Size) fails Refusal {
  code = open.code else fail Refusal { reason: "{open.name} has no CODE" }
  body = open.scope.block
  if body.size != length {
    fail Refusal { reason: "{open.name} covers {body.size} of the record's {length} bytes" }
  }

  if open.kind is :trailer and not (body.has_role(:count) and body.has_role(:sum)) {
    fail Refusal { reason: "a trailer needs a COUNT field and a SUM field" }
  }

  if open.kind is :file_trailer
      and not (body.has_role(:batches) or body.has_role(:count) or body.has_role(:sum)) {
    fail Refusal { reason: "a file trailer needs a BATCHES, COUNT or SUM field" }
  }

  check_categories(body)
  @by_code[code] = Layout { name: open.name, kind: open.kind, body }
}

// Refuses the first CATEGORY that no amount would go under, in the order that they were given.
fn check_categories(block: Block) fails Refusal {
  claim succeeds == block.uses_every_category()

  for member in block.members {
    match member {
      :field(field) => if field.role == :category and not has_own_amount(block) {
        fail Refusal { reason: "the CATEGORY {field.name} covers no AMOUNT" }
      }
      :group(group) => check_categories(group.item)
    }
  }
}

// True if the block has an amount, at any depth, that no group's CATEGORY takes from it.
fn has_own_amount(block: Block) -> Bool {
  claim result == block.covered().any(field => field.role == :amount)

  for member in block.members {
    :group(group) = member else continue
    if group.item.category is none and has_own_amount(group.item) { return true }
  }

  block.has_role(:amount)
}

fn OpenLayout.check_length(self, length: Size) fails Refusal {
  if @scope.block.size > length {
    fail Refusal { reason: "{@name} is longer than {length} bytes" }
  }
}

fn OpenLayout.check_role(self, role: Role, given: Picture) fails Refusal {
  if not role.belongs_in.has(@kind) {
    fail Refusal { reason: "{role.word} belongs in a {Kind.choices(role.belongs_in)} layout" }
  }

  if role is :category { return @scope.check_category(given) }
  :number(format) = given else fail Refusal { reason: "{role.word} must be a number" }
  if role is :amount { return }
  if role is :count | :batches and format.places > 0 {
    fail Refusal { reason: "{role.word} must be a whole number" }
  }

  if not @groups.is_empty() or @scope.block.has_role(role) {
    fail Refusal { reason: "a trailer has one {role.word}, outside any group" }
  }
}

fn OpenLayout.begin_group(edit self, name: Str, times: Size, take counter: Counter?) fails Refusal {
  proved require counter is not some(given) or given.ends_by(@scope.block.size)
  claim every room: Room {
    if succeeds and (old self).is_sound(room) { @is_sound(room) }
  }

  if @groups.size >= max_nesting {
    fail Refusal { reason: "groups nest at most {max_nesting} deep" }
  }

  outer = replace(edit @scope, Scope {})
  @groups.push(OpenGroup { name, times, counter, outer })
}

fn OpenLayout.end_group(edit self) fails Refusal {
  claim every room: Room {
    if succeeds and (old self).is_sound(room) { @is_sound(room) }
  }

  OpenGroup { name, times, counter, outer } = @groups.pop() else panic("a group is open")
  item = replace(edit @scope, outer).block
  if item.size == 0 { fail Refusal { reason: "the group {name} is empty" } }
  span = @scope.allot(times * item.size)
  @scope.block.members.push(:group(Group { name, span, times, counter, item }))
}

fn Scope.check_category(self, given: Picture) fails Refusal {
  if @block.category is some(other) {
    fail Refusal { reason: "{other.name} is already the CATEGORY" }
  }

  if given.size() > max_category_size {
    fail Refusal { reason: "a CATEGORY has at most {max_category_size} bytes" }
  }
}

fn Scope.parse_counter(self, options: [Str]) -> Counter? fails Refusal {
  if options.is_empty() { return none }
  ["USING", name] = options
    else fail Refusal { reason: "expected USING field or nothing after the repeat" }
  @find_counter(name, least: 0)
    else fail Refusal { reason: "USING must name an earlier whole number at the group's own level" }
}

fn Scope.find_counter(self, name: Str, least: Size) -> Counter? {
  for member in @block.members {
    :field(field) = member else continue
    if field.name == name and field.picture is :number(format) and format.places == 0 {
      return Counter { name, span: field.span, format, least }
    }
  }

  none
}

// Returns the span of the next `size` bytes.
fn Scope.allot(edit self, size: Size) -> Span {
  span = Span { offset: @block.size, size }
  @block.size += size
  span
}

fn parse_field_options(options: [Str]) -> (Usage, Role?) fails Refusal {
  usage: Usage = match options {
    ["PACKED", ..] => :packed
    ["BINARY", ..] => :binary
    else => :zoned
  }

  rest = if usage is :zoned { options } else { options[1..] }
  if rest.is_empty() { return (usage, none) }
  if rest is [word] and Role.for_word(word) is some(role) { return (usage, role) }

  fail Refusal { reason: "expected [PACKED or BINARY] [{Role.choices()}] after the picture" }
}

// What holds between commands, until one is refused.

pub spec fn Definition.is_sound(self) -> Bool {
  @whole_digits + @places <= money.max_digits
    and if @length is some(length) {
      length >= 1
        and (@code is not some(code) or code.end() <= length)
        and (every _, layout in @by_code {
          layout.body.size == length
            and layout.body.is_sound(@room())
            and layout.body.uses_every_category()
        })
        and (@open is not some(open) or open.is_sound(@room()))
        and (@selection is none or (@open is some(open) and open.is_blank()))
    } else {
      @code is none and @by_code.is_empty() and @open is none and @selection is none
    }
}

spec fn Definition.room(self) -> Room { Room { whole_digits: @whole_digits, places: @places } }

spec fn OpenLayout.is_sound(self, room: Room) -> Bool {
  @scope.block.is_sound(room) and every group in @groups {
    group.outer.block.is_sound(room)
      and (group.counter is not some(counter) or counter.ends_by(group.outer.block.size))
  }
}
