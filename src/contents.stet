// What a record's bytes hold, according to its layout. This is only for claims, and never runs.
import ./layout { Block, Field, Group, Member, Span }

// True if each number in use has good digits and a good sign, and each counter fits its group.
pub spec fn is_readable(block: Block, bytes: [u8]) -> Bool {
  (block.category is not some(field) or is_good_field(field, bytes_at(field.span, bytes)))
    and every member in block.members { is_good_member(member, bytes) }
}

pub spec fn is_good_member(member: Member, bytes: [u8]) -> Bool {
  match member {
    :field(field) => is_good_field(field, bytes_at(field.span, bytes))
    :group(group) => is_good_group(group, bytes)
  }
}

pub spec fn is_good_field(field: Field, raw: [u8]) -> Bool {
  field.picture is not :number(format) or format.is_valid(raw)
}

pub spec fn is_good_group(group: Group, bytes: [u8]) -> Bool {
  has_good_counter(group, bytes) and every at in 0..used_items(group, bytes) {
    is_readable(group.item, item_bytes(group, bytes, at))
  }
}

pub spec fn has_good_counter(group: Group, bytes: [u8]) -> Bool {
  counter = group.counter else return true
  counter.format.is_valid(bytes_at(counter.span, bytes))
    and 0 <= used_items(group, bytes) <= group.times
}

pub spec fn used_items(group: Group, bytes: [u8]) -> Int {
  counter = group.counter else return group.times
  counter.format.value_of(bytes_at(counter.span, bytes))
}

pub spec fn item_bytes(group: Group, bytes: [u8], at: Int) -> [u8] {
  cut(bytes_at(group.span, bytes), at * group.item.size, group.item.size)
}

pub spec fn bytes_at(span: Span, bytes: [u8]) -> [u8] { cut(bytes, span.offset, span.size) }

spec fn cut(bytes: [u8], offset: Int, size: Int) -> [u8] {
  if 0 <= offset <= offset + size <= bytes.size { bytes[offset..offset + size] } else { [] }
}
