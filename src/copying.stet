// Lays out a copybook's record by the same steps as typed commands, so that the same rules apply.
part of definition

// The name of each field that a layout reads, as it's written, by its name in capitals.
type FieldNames = Map<Text, Text>

fn Definition.continue_copied_layout(
  edit self,
  take open: OpenLayout,
  take selection: Selection,
  words: [Str],
  line: Int,
  length: Size,
) fails Refusal {
  proved require @is_sound() and open.is_sound(@room()) and @length == length and @open is none
  proved require open.is_blank()
  claim if succeeds { @is_sound() }

  if words is ["END"] { return @end_copied_layout(open, selection, length) }
  selection.apply(words, line)
  @selection = selection
  @open = open
}

fn Definition.end_copied_layout(
  edit self,
  take open: OpenLayout,
  selection: Selection,
  length: Size,
) fails Refusal {
  proved require @is_sound() and open.is_sound(@room()) and @length == length and @open is none
  proved require open.is_blank()
  claim if succeeds { @is_sound() }

  // The layout that this adds reads each of its fields from just the bytes that COBOL gives it.
  claim if succeeds {
    every code, added in @by_code {
      (old @by_code).get(code) == added or storage.follows(added.body, selection.record.root)
    }
  }

  var fields = FieldNames()
  @copy_item(edit open, selection.record.root, selection, edit fields)
  for _, mark in selection.marks {
    if not fields.has(mark.name.upper_ascii()) {
      fail Refusal { reason: "{mark.name} isn't a field that {open.name} reads", line: mark.line }
    }
  }

  _ = open.scope.allot(selection.skipped)
  open.check_length(length)
  @end_layout(open, length)
}

fn Definition.copy_item(
  edit self,
  edit open: OpenLayout,
  item: Item,
  selection: Selection,
  edit fields: FieldNames,
) fails Refusal {
  proved require @is_sound() and open.is_sound(@room()) and @open is none
  claim if succeeds { @is_sound() and open.is_sound(@room()) }
  claim identical(@by_code, old @by_code)
  claim if succeeds { open.has_grown_from(old open, item.size) }
  claim if item.is_filler { open.scope.block.members == (old open).scope.block.members }
  claim if succeeds {
    every member in open.scope.block.members[(old open).scope.block.members.size..] {
      storage.gives(item, (old open).scope.block.size, member)
    }
  }

  if item.is_filler {
    _ = open.scope.allot(item.size)
    return
  }

  occurs = item.occurs else return @copy_content(edit open, item, selection, edit fields)
  var counter: Counter? = none
  if occurs.depending is some(depending) {
    _ = selection.record.names.find(depending.counter.text)  // It mustn't be unknown or ambiguous.
    counter = open.counter_for(depending, fields)
  }

  // FILLER isn't a name, so any number of tables may be shown that way.
  if item.name is some(name) { @add_name(edit open, name.upper_ascii()) } else { @count_member() }
  open.begin_group(item.name else "FILLER", occurs.times, counter)
  @copy_content(edit open, item, selection, edit fields)
  open.end_group()
}

// Lays out the item once, even if it repeats.
fn Definition.copy_content(
  edit self,
  edit open: OpenLayout,
  item: Item,
  selection: Selection,
  edit fields: FieldNames,
) fails Refusal {
  proved require @is_sound() and open.is_sound(@room()) and @open is none
  claim if succeeds { @is_sound() and open.is_sound(@room()) }
  claim identical(@by_code, old @by_code)
  claim if succeeds { open.has_grown_from(old open, storage.size_of(item.content)) }

  claim if succeeds {
    every member in open.scope.block.members[(old open).scope.block.members.size..] {
      storage.holds(item, (old open).scope.block.size, member)
    }
  }

  match item.content {
    :field(given) => {
      name = item.name else panic("an unnamed field is filler")
      if fields.has(name.upper_ascii()) {
        fail Refusal { reason: "{open.name} would read two fields named {name}" }
      }

      fields[name.upper_ascii()] = name
      mark = selection.marks.get(item.number)
      @copy_field(edit open, name, given, mark?.purpose) catch e {
        fail Refusal { ..e, line: mark?.line }
      }
    }
    :group(areas) => for area in areas {
      version = selection.version_of(area)
      @copy_item(edit open, version, selection, edit fields)
      _ = open.scope.allot(area.size() - version.size)
    }
  }
}

fn Definition.copy_field(
  edit self,
  edit open: OpenLayout,
  name: Str,
  given: Picture,
  purpose: Purpose?,
) fails Refusal {
  proved require @is_sound() and open.is_sound(@room()) and @open is none
  claim if succeeds { @is_sound() and open.is_sound(@room()) }

  if purpose is some(:code(code)) {
    if code.size != given.size() {
      fail Refusal { reason: "{name} has {given.size()} bytes, but the code has {code.size}" }
    }

    @add_code(edit open, code)
    return open.check_length(@length else panic("LENGTH comes first"))
  }

  @add_name(edit open, name.upper_ascii())
  @add_field(edit open, name, given, if purpose is some(:role(role)) { role } else { none })
}

fn OpenLayout.counter_for(self, depending: Depending, fields: FieldNames) -> Counter fails Refusal {
  if fields.get(depending.counter.key()) is some(name)
      and @scope.find_counter(name, depending.least) is some(counter) {
    return counter
  }

  fail Refusal {
    reason: "the counter {depending.counter.text} must be an earlier whole number that {@name} shows,"
      + " outside any table",
  }
}

spec fn OpenLayout.is_blank(self) -> Bool {
  @scope.block.size == 0 and @scope.block.members.is_empty()
}

// True if the same block is open, and has gained this many bytes and maybe some members.
spec fn OpenLayout.has_grown_from(self, before: OpenLayout, size: Int) -> Bool {
  identical(@groups, before.groups)
    and @scope.block.size == before.scope.block.size + size
    and before.scope.block.members.is_prefix_of(@scope.block.members)
}
