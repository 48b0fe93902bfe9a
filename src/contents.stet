// What a record's bytes hold, according to its layout. This is only for claims, and never runs.
import ./ebcdic
import ./layout { Block, Field, Group, Member, Role, Span }
import ./number
import ./subtotals { Posting }

// True if each number in use has good digits and a good sign, and each counter fits its group.
pub spec fn is_readable(block: Block, bytes: [u8]) -> Bool {
  (block.category is not some(field) or is_good_field(field, bytes_at(field.span, bytes)))
    and every member in block.members { is_good_member(member, bytes) }
}

pub spec fn is_good_member(member: Member, bytes: [u8]) -> Bool {
  match member {
    :field(field) => is_good_field(field, bytes_at(field.span, bytes))
    :group(group) => is_good_group(group, bytes)
  }
}

pub spec fn is_good_field(field: Field, raw: [u8]) -> Bool {
  field.picture is not :number(format) or format.is_valid(raw)
}

pub spec fn is_good_group(group: Group, bytes: [u8]) -> Bool {
  has_good_counter(group, bytes) and every at in 0..used_items(group, bytes) {
    is_readable(group.item, item_bytes(group, bytes, at))
  }
}

pub spec fn has_good_counter(group: Group, bytes: [u8]) -> Bool {
  counter = group.counter else return true
  counter.format.is_valid(bytes_at(counter.span, bytes))
    and counter.least <= used_items(group, bytes) <= group.times
}

// A number that has a role. A count is whole, and other values are in the extract's last place.
pub spec data Figure { role: Role, category: List<u8>, value: Int }

// The figures in use in a block, in order. `outer` is the category of the block around it, and
// `places` is the extract's.
pub spec fn figures(block: Block, bytes: [u8], outer: [u8], places: Int) -> [Figure] {
  category = category_of(block, bytes, outer)
  block.members.flat_map(member => member_figures(member, bytes, category, places))
}

pub spec fn member_figures(member: Member, bytes: [u8], category: [u8], places: Int) -> [Figure] {
  match member {
    :field(field) => field_figures(field, bytes_at(field.span, bytes), category, places)
    :group(group) => item_figures(group, bytes, used_items(group, bytes), category, places)
  }
}

pub spec fn field_figures(field: Field, raw: [u8], category: [u8], places: Int) -> [Figure] {
  role = field.role else return []
  :number(format) = field.picture else return []
  if role is :category { return [] }
  scale = if role is :count | :batches { 1 } else { pow10(places - format.places) }
  [Figure { role, category, value: format.value_of(raw) * scale }]
}

// The figures in a group's first `count` items.
pub spec fn item_figures(
  group: Group,
  bytes: [u8],
  count: Int,
  category: [u8],
  places: Int,
) -> [Figure] {
  if count <= 0 { return [] }
  item_figures(group, bytes, count - 1, category, places)
    + figures(group.item, item_bytes(group, bytes, count - 1), category, places)
}

// A category goes by the way that its field is shown.
pub spec fn category_of(block: Block, bytes: [u8], outer: [u8]) -> [u8] {
  field = block.category else return outer
  raw = bytes_at(field.span, bytes)
  :number(format) = field.picture else return ebcdic.in_quotes(raw)
  number.written(format.value_of(raw), format.places)
}

pub spec fn amounts(found: [Figure]) -> [Figure] { found.filter(each => each.role is :amount) }

pub spec fn as_figures(postings: [Posting]) -> [Figure] {
  postings.map(each => Figure { role: :amount, category: each.category.bytes, value: each.amount })
}

// A figure that a trailer or a file trailer states. Its layout has at most one of each.
pub spec fn stated(role: Role, found: [Figure]) -> Int? {
  found.filter(each => each.role == role).last()?.value
}

pub spec fn used_items(group: Group, bytes: [u8]) -> Int {
  counter = group.counter else return group.times
  counter.format.value_of(bytes_at(counter.span, bytes))
}

pub spec fn item_bytes(group: Group, bytes: [u8], at: Int) -> [u8] {
  cut(bytes_at(group.span, bytes), at * group.item.size, group.item.size)
}

pub spec fn bytes_at(span: Span, bytes: [u8]) -> [u8] { cut(bytes, span.offset, span.size) }

spec fn cut(bytes: [u8], offset: Int, size: Int) -> [u8] {
  if 0 <= offset <= offset + size <= bytes.size { bytes[offset..offset + size] } else { [] }
}
