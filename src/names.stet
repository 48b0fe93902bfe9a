// What may be the name of a layout, a field or a group, and which names a layout may repeat.
import ./refusal { Refusal }

const max_name_size = 30  // as in COBOL

pub fn check_name(name: Str) fails Refusal {
  is_plain = name.bytes.all(byte => byte.is_letter() or byte.is_digit() or byte is '-' | '_')
  if not is_plain or name.size > max_name_size {
    fail Refusal { reason: "a name has at most {max_name_size} letters, digits, - and _" }
  }
}

// What a copybook's names and other words are compared by, since COBOL ignores case.
pub fn cobol_key(name: Str) -> Text { name.upper_ascii() }

// The names that one layout has so far. No block may have a name twice, where a block is the record
// or one repeated group.
pub type UsedNames {
  taken: Set<(Reach, Text)> = Set(),
  open_groups: List<Size> = [],
  groups: Size = 0,  // which are numbered from 1 as they begin
}

// Where a name can't be used again.
type Reach = record | group(Size) | all_fields

pub fn UsedNames.new() -> UsedNames { UsedNames {} }

pub fn UsedNames.begin_group(edit self) {
  @groups += 1
  @open_groups.push(@groups)
}

pub fn UsedNames.end_group(edit self) { _ = @open_groups.pop() }

// The name of a typed field or group, whose case counts.
pub fn UsedNames.add_typed(edit self, name: Str) fails Refusal {
  check_name(name)
  @add_to_block(name)
}

pub fn UsedNames.add_cobol_table(edit self, name: Str) fails Refusal {
  @add_to_block(cobol_key(name))
}

// Two fields from a copybook can't share a name, even in different blocks.
pub fn UsedNames.add_cobol_field(edit self, name: Str, layout_name: Str) fails Refusal {
  key = cobol_key(name)
  if not @taken.add((:all_fields, key)) {
    fail Refusal { reason: "{layout_name} would read two fields named {name}" }
  }

  @add_to_block(key)
}

pub fn UsedNames.has_cobol_field(self, name: Str) -> Bool {
  @taken.has((:all_fields, cobol_key(name)))
}

fn UsedNames.add_to_block(edit self, key: Str) fails Refusal {
  block: Reach = if @open_groups.last() is some(number) { :group(number) } else { :record }
  if not @taken.add((block, key)) { fail Refusal { reason: "the name {key} is used twice" } }
}
