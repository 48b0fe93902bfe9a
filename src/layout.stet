// The layouts of an extract's records, once definition.stet has checked them.
import codec
import ./ebcdic
import ./money
import ./number { Format, Places }
import ./picture { Picture }
import ./refusal { Refusal, one_of }

const max_code_size = 32

// A place in the nearest enclosing block.
pub data Span { offset: Size, size: Size }

pub fn Span.within(self, bytes: [u8]) -> [u8] { bytes[@offset..@offset + @size] }

pub data Field { name: Text, span: Span, picture: Picture, role: Role? }

// What a field means to the extract: an amount to add up, the category to put amounts in, or a
// figure that a trailer states.
pub table Role | word: Str  | belongs_in: [Kind] {
  amount       | "AMOUNT"   | [:detail]
  category     | "CATEGORY" | [:detail]
  count        | "COUNT"    | [:trailer, :file_trailer]
  sum          | "SUM"      | [:trailer, :file_trailer]
  batches      | "BATCHES"  | [:file_trailer]
}

pub fn Role.for_word(word: Str) -> Role? { Role.all.first_where(each => each.word == word) }

pub fn Role.choices() -> Text { one_of(Role.all.map(role => role.word)) }

// Where a record stands in a batch. A file trailer is in none, and nor is an `other` record, such
// as a file's own header.
pub table Kind | word: Str {
  header       | "HEADER"
  detail       | "DETAIL"
  trailer      | "TRAILER"
  file_trailer | "FILE-TRAILER"
  other        | "OTHER"
}

pub fn Kind.for_word(word: Str) -> Kind? { Kind.all.first_where(each => each.word == word) }

pub fn Kind.choices(kinds: [Kind] = Kind.all) -> Text { one_of(kinds.map(kind => kind.word)) }

// A whole record, or one item of a repeated group. Its `category` field, if it has one, covers the
// amounts in it and in any of its groups that have none of their own.
pub data Block { size: Size = 0, members: List<Member> = [], category: Field? = none }

pub fn Block.has_role(self, role: Role) -> Bool {
  @members.any(member => member is :field(field) and field.role == role)
}

pub type Member = field(Field) | group(Group)

// There's room for `times` items, and `counter` says how many are in use, if not all of them are.
pub data Group { name: Text, span: Span, times: Size, counter: Counter?, item: Block }

// A whole number that comes before its group, in the same block. It's bad if it's below `least`.
pub data Counter { name: Text, span: Span, format: Format, least: Size }

pub data Layout { name: Text, kind: Kind, body: Block }

// Every record is `length` bytes long, and its type code at `code` chooses its layout. `places`
// is the most decimal places that any amount or sum has, and `pins` has the pinned categories.
pub data Layouts {
  length: Size,
  code: Span,
  by_code: Map<List<u8>, Layout>,
  places: Places,
  pins: Set<Text>,
}

pub fn Layouts.have_file_trailer(self) -> Bool {
  @by_code.any((_, layout) => layout.kind is :file_trailer)
}

// Reads a type code, which is either text or hex such as X'01'.
pub fn parse_code(word: Str) -> List<u8> fails Refusal {
  code = if word.strip_prefix("X'")?.strip_suffix("'") is some(hex) {
    codec.from_hex(hex)
  } else {
    ebcdic.encode(word)
  }

  if code is some(bytes) and 1 <= bytes.size <= max_code_size { return bytes }
  fail Refusal { reason: "a code is 1 to {max_code_size} bytes, as text or as hex such as X'01'" }
}

// What definition.stet makes sure of, for claims.

// Each layout covers a whole record, and every amount and sum can be brought to `places` exactly.
pub spec fn Layouts.are_sound(self) -> Bool {
  @length >= 1 and @code.end() <= @length and every _, layout in @by_code {
    layout.body.size == @length and layout.body.is_sound(Room.at(@places))
  }
}

// The most digits that an amount or a sum may have before its point, and after it.
pub spec data Room { whole_digits: Int, places: Int }

pub spec fn Room.at(places: Int) -> Room {
  Room { whole_digits: money.max_digits - places, places }
}

// Its members lie inside it, in order, and no two share a byte.
pub spec fn Block.is_sound(self, room: Room) -> Bool {
  (@category is not some(field)
      or (field.span.end() <= @size and field.span.size == field.picture.size()))
    and every member in @members { member.span().end() <= @size and member.is_sound(room) }
    and every at in 1..@members.size { @members[at - 1].span().end() <= @members[at].span().offset }
}

pub spec fn Member.is_sound(self, room: Room) -> Bool {
  match self {
    :field(field) => field.is_sound(room)
    :group(group) => group.span.size == group.times * group.item.size
      and (group.counter is not some(counter) or counter.ends_by(group.span.offset))
      and group.item.is_sound(room)
  }
}

pub spec fn Field.is_sound(self, room: Room) -> Bool {
  if @span.size != @picture.size() { return false }
  if @role is none | some(:category) { return true }
  :number(format) = @picture else return false
  if @role is some(:count | :batches) { return format.places == 0 }
  format.places <= room.places and format.digits - format.places <= room.whole_digits
}

pub spec fn Counter.ends_by(self, end: Int) -> Bool {
  @span.size == @format.size() and @span.end() <= end
}

pub spec fn Member.span(self) -> Span {
  match self {
    :field(field) => field.span
    :group(group) => group.span
  }
}

pub spec fn Span.end(self) -> Int { @offset + @size }

// Each CATEGORY field in the block, at any depth, has an AMOUNT field that goes under it.
pub spec fn Block.uses_every_category(self) -> Bool {
  every member in @members {
    match member {
      :field(field) => field.role != :category or @covered().any(each => each.role == :amount)
      :group(group) => group.item.uses_every_category()
    }
  }
}

// The fields in the block, at any depth, that have no nearer category than the block's own.
pub spec fn Block.covered(self) -> [Field] {
  @members.flat_map(member => match member {
    :field(field) => [field]
    :group(group) => if group.item.category is none { group.item.covered() } else { [] }
  })
}

// More room does no harm.
pub proof fn stays_sound(block: Block, room: Room, more: Room) {
  about block.is_sound(room), block.is_sound(more)

  require room.whole_digits <= more.whole_digits and room.places <= more.places

  claim if block.is_sound(room) { block.is_sound(more) }

  prove every member in block.members {
    if member.is_sound(room) { member.is_sound(more) }
  } by {
    if member is :group(group) { stays_sound(group.item, room, more) }
  }
}
