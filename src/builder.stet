// Builds a layout a part at a time, whether it's typed or comes from a copybook, and refuses any
// that could misread a record.
import ./layout { Block, Counter, Field, Group, Kind, Layout, Layouts, Role, Room, Span }
import ./money
import ./names { UsedNames }
import ./number { Format, Places }
import ./picture { Picture }
import ./refusal { Refusal }

const max_layouts = 1_000
const max_members = 50_000  // fields and groups, over all of the layouts
const max_category_size = 64
const max_nesting = 7  // groups within groups, as in COBOL

// The layouts that have ended, and what any more have to share with them.
pub type Catalog {
  pub readonly length: Size,
  pub readonly by_code: Map<List<u8>, Layout> = Map(),
  code: Span? = none,  // where the layouts so far have their type code
  members: Size = 0,

  // The most digits that any amount or sum has before its point, and after it.
  whole_digits: Int = 0,
  places: Places = 0,
}

pub fn Catalog.new(length: Size) -> Catalog { Catalog { length } }

// Refuses another layout if there are too many, or if one has its name.
pub fn Catalog.check_new_layout(self, name: Str) fails Refusal {
  if @by_code.any((_, layout) => layout.name == name) {
    fail Refusal { reason: "there is already a layout named {name}" }
  }

  if @by_code.size >= max_layouts { fail Refusal { reason: "more than {max_layouts} layouts" } }
}

pub fn Catalog.count_member(edit self) fails Refusal {
  if @members >= max_members {
    fail Refusal { reason: "more than {max_members} fields and groups" }
  }

  @members += 1
}

// Hands over the layouts without copying them, which leaves the catalog with none.
pub fn Catalog.take_layouts(edit self, pins: Set<Text>) -> Layouts fails Refusal {
  code = @code else fail Refusal { reason: "there are no layouts" }
  by_code = replace(edit @by_code, Map())
  Layouts { length: @length, code, by_code, places: @places, pins }
}

// Amounts and sums are compared at the finest of their places, where each still has to fit.
fn Catalog.make_room_for(edit self, format: Format) fails Refusal {
  @whole_digits = max(@whole_digits, format.digits - format.places)
  @places = max(@places, format.places)
  if @whole_digits + @places > money.max_digits {
    fail Refusal { reason: "amounts and sums span more than {money.max_digits} digits together" }
  }
}

// The parts that one layout has so far.
pub type Builder {
  pub readonly name: Text,
  kind: Kind,
  code: List<u8>? = none,
  pub readonly block: Block = Block {},  // the innermost block that is open
  groups: List<OpenGroup> = [],
  pub names: UsedNames = UsedNames.new(),
}

// A group that hasn't reached its END, and the block to go back to when it does.
type OpenGroup { name: Text, times: Size, counter: Counter?, outer: Block }

pub fn Builder.new(name: Str, kind: Kind) -> Builder { Builder { name, kind } }

pub fn Builder.is_in_group(self) -> Bool { not @groups.is_empty() }

pub fn Builder.add_code(edit self, edit catalog: Catalog, take code: List<u8>) fails Refusal {
  if @code is not none { fail Refusal { reason: "{@name} already has a code" } }
  if @is_in_group() { fail Refusal { reason: "CODE can't be in a group" } }
  span = @allot(code.size)
  if catalog.code is some(earlier) and earlier != span {
    fail Refusal { reason: "every layout's code must have the same place and size" }
  }

  if catalog.by_code.get(code) is some(other) {
    fail Refusal { reason: "{other.name} has that code" }
  }

  // Every layout shares the code's place, so it has to be inside the record before it's kept. Other
  // parts can wait for the caller's check.
  @check_length(catalog.length)
  catalog.code = span
  @code = code
}

pub fn Builder.add_field(edit self, edit catalog: Catalog, name: Str, parsed: Picture, role: Role?)
    fails Refusal {
  proved require catalog.is_sound() and @is_sound(catalog.room())
  claim if succeeds { catalog.is_sound() and @is_sound(catalog.room()) }

  if role is some(given) {
    @check_role(given, parsed)
    if given is :amount | :sum and parsed is :number(format) { catalog.make_room_for(format) }
  }

  span = @allot(parsed.size())
  field = Field { name, span, picture: parsed, role }
  if role == :category { @block.category = field }
  @block.members.push(:field(field))
}

pub fn Builder.skip(edit self, size: Size) { _ = @allot(size) }

// Adds the layout to the catalog. It has to account for every byte, since a field left out would
// shift all that follow it.
pub fn Builder.finish(take self, edit catalog: Catalog) fails Refusal {
  code = @code else fail Refusal { reason: "{@name} has no CODE" }
  body = @block
  if body.size != catalog.length {
    fail Refusal { reason: "{@name} covers {body.size} of the record's {catalog.length} bytes" }
  }

  if @kind is :trailer and not (body.has_role(:count) and body.has_role(:sum)) {
    fail Refusal { reason: "a trailer needs a COUNT field and a SUM field" }
  }

  if @kind is :file_trailer
      and not (body.has_role(:batches) or body.has_role(:count) or body.has_role(:sum)) {
    fail Refusal { reason: "a file trailer needs a BATCHES, COUNT or SUM field" }
  }

  check_categories(body)
  catalog.by_code[code] = Layout { name: @name, kind: @kind, body }
}

// Refuses the first CATEGORY that no amount would go under, in the order that they were given.
fn check_categories(block: Block) fails Refusal {
  claim succeeds == block.uses_every_category()

  for member in block.members {
    match member {
      :field(field) => if field.role == :category and not has_own_amount(block) {
        fail Refusal { reason: "the CATEGORY {field.name} covers no AMOUNT" }
      }
      :group(group) => check_categories(group.item)
    }
  }
}

// True if the block has an amount, at any depth, that no group's CATEGORY takes from it.
fn has_own_amount(block: Block) -> Bool {
  claim result == block.covered().any(field => field.role == :amount)

  for member in block.members {
    :group(group) = member else continue
    if group.item.category is none and has_own_amount(group.item) { return true }
  }

  block.has_role(:amount)
}

pub fn Builder.check_length(self, length: Size) fails Refusal {
  if @block.size > length {
    fail Refusal { reason: "{@name} is longer than {length} bytes" }
  }
}

fn Builder.check_role(self, role: Role, given: Picture) fails Refusal {
  if not role.belongs_in.has(@kind) {
    fail Refusal { reason: "{role.word} belongs in a {Kind.choices(role.belongs_in)} layout" }
  }

  if role is :category { return @check_category(given) }
  :number(format) = given else fail Refusal { reason: "{role.word} must be a number" }
  if role is :amount { return }
  if role is :count | :batches and format.places > 0 {
    fail Refusal { reason: "{role.word} must be a whole number" }
  }

  if @is_in_group() or @block.has_role(role) {
    fail Refusal { reason: "a trailer has one {role.word}, outside any group" }
  }
}

pub fn Builder.begin_group(edit self, name: Str, times: Size, take counter: Counter?)
    fails Refusal {
  proved require counter is not some(given) or given.ends_by(@block.size)
  claim every room: Room {
    if succeeds and (old self).is_sound(room) { @is_sound(room) }
  }

  if @groups.size >= max_nesting {
    fail Refusal { reason: "groups nest at most {max_nesting} deep" }
  }

  outer = replace(edit @block, Block {})
  @names.begin_group()
  @groups.push(OpenGroup { name, times, counter, outer })
}

pub fn Builder.end_group(edit self) fails Refusal {
  claim every room: Room {
    if succeeds and (old self).is_sound(room) { @is_sound(room) }
  }

  OpenGroup { name, times, counter, outer } = @groups.pop() else panic("a group is open")
  item = replace(edit @block, outer)
  @names.end_group()
  if item.size == 0 { fail Refusal { reason: "the group {name} is empty" } }
  span = @allot(times * item.size)
  @block.members.push(:group(Group { name, span, times, counter, item }))
}

fn Builder.check_category(self, given: Picture) fails Refusal {
  if @block.category is some(other) {
    fail Refusal { reason: "{other.name} is already the CATEGORY" }
  }

  if given.size() > max_category_size {
    fail Refusal { reason: "a CATEGORY has at most {max_category_size} bytes" }
  }
}

// Finds a whole number in the open block, by a test of its name.
pub fn Builder.find_counter(self, least: Size, is_wanted: fn(Str) -> Bool) -> Counter? {
  for member in @block.members {
    :field(field) = member else continue
    if is_wanted(field.name) and field.picture is :number(format) and format.places == 0 {
      return Counter { name: field.name, span: field.span, format, least }
    }
  }

  none
}

// Returns the span of the next `size` bytes.
fn Builder.allot(edit self, size: Size) -> Span {
  span = Span { offset: @block.size, size }
  @block.size += size
  span
}

// What holds between commands, until one is refused.

pub spec fn Catalog.is_sound(self) -> Bool {
  @whole_digits + @places <= money.max_digits
    and @length >= 1
    and (@code is not some(code) or code.end() <= @length)
    and every _, layout in @by_code {
      layout.body.size == @length
        and layout.body.is_sound(@room())
        and layout.body.uses_every_category()
    }
}

pub spec fn Catalog.room(self) -> Room { Room { whole_digits: @whole_digits, places: @places } }

pub spec fn Builder.is_sound(self, room: Room) -> Bool {
  @block.is_sound(room) and every group in @groups {
    group.outer.is_sound(room)
      and (group.counter is not some(counter) or counter.ends_by(group.outer.size))
  }
}

// True if the same block is open, and has gained this many bytes and maybe some members.
pub spec fn Builder.has_grown_from(self, before: Builder, size: Int) -> Bool {
  identical(@groups, before.groups)
    and @block.size == before.block.size + size
    and before.block.members.is_prefix_of(@block.members)
}
