// Lays out a copybook's record by the same steps as typed commands, so that the same rules apply.
import ./builder { Builder, Catalog }
import ./entry { Depending }
import ./item { Item }
import ./layout { Counter, Role }
import ./names { cobol_key }
import ./picture { Picture }
import ./refusal { Refusal }
import ./selection { Purpose, Selection }
import ./storage

pub fn add_layout(edit catalog: Catalog, selection: Selection) fails Refusal {
  proved require catalog.is_sound()
  claim if succeeds { catalog.is_sound() }

  // The layout that this adds reads each of its fields from just the bytes that COBOL gives it.
  claim if succeeds {
    every code, added in catalog.by_code {
      (old catalog).by_code.get(code) == added or storage.follows(added.body, selection.record.root)
    }
  }

  var builder = Builder.new(selection.name, selection.kind)
  copy_item(edit builder, edit catalog, selection.record.root, selection)
  for _, mark in selection.marks {
    if not builder.names.has_cobol_field(mark.name) {
      fail Refusal {
        reason: "{mark.name} isn't a field that {builder.name} reads",
        line: mark.line,
      }
    }
  }

  builder.skip(selection.skipped)
  builder.check_length(catalog.length)
  builder.finish(edit catalog)
}

fn copy_item(edit builder: Builder, edit catalog: Catalog, item: Item, selection: Selection)
    fails Refusal {
  proved require catalog.is_sound() and builder.is_sound(catalog.room())
  claim if succeeds { catalog.is_sound() and builder.is_sound(catalog.room()) }
  claim identical(catalog.by_code, (old catalog).by_code)
  claim if succeeds { builder.has_grown_from(old builder, item.size) }
  claim if item.is_filler { builder.block.members == (old builder).block.members }
  claim if succeeds {
    every member in builder.block.members[(old builder).block.members.size..] {
      storage.gives(item, (old builder).block.size, member)
    }
  }

  if item.is_filler {
    builder.skip(item.size)
    return
  }

  occurs = item.occurs else return copy_content(edit builder, edit catalog, item, selection)
  var counter: Counter? = none
  if occurs.depending is some(depending) {
    _ = selection.record.names.find(depending.counter.text)  // It mustn't be unknown or ambiguous.
    counter = counter_for(builder, depending)
  }

  // FILLER isn't a name, so any number of tables may be shown that way.
  if item.name is some(name) { builder.names.add_cobol_table(name) }
  catalog.count_member()
  builder.begin_group(item.name else "FILLER", occurs.times, counter)
  copy_content(edit builder, edit catalog, item, selection)
  builder.end_group()
}

// Lays out the item once, even if it repeats.
fn copy_content(edit builder: Builder, edit catalog: Catalog, item: Item, selection: Selection)
    fails Refusal {
  proved require catalog.is_sound() and builder.is_sound(catalog.room())
  claim if succeeds { catalog.is_sound() and builder.is_sound(catalog.room()) }
  claim identical(catalog.by_code, (old catalog).by_code)
  claim if succeeds {
    builder.has_grown_from(old builder, storage.size_of(item.content))
  }

  claim if succeeds {
    every member in builder.block.members[(old builder).block.members.size..] {
      storage.holds(item, (old builder).block.size, member)
    }
  }

  match item.content {
    :field(given) => {
      name = item.name else panic("an unnamed field is filler")
      builder.names.add_cobol_field(name, builder.name)
      mark = selection.marks.get(item.number)
      copy_field(edit builder, edit catalog, name, given, mark?.purpose) catch e {
        fail Refusal { ..e, line: mark?.line }
      }
    }
    :group(areas) => for area in areas {
      version = selection.version_of(area)
      copy_item(edit builder, edit catalog, version, selection)
      builder.skip(area.size() - version.size)
    }
  }
}

fn copy_field(
  edit builder: Builder,
  edit catalog: Catalog,
  name: Str,
  given: Picture,
  purpose: Purpose?,
) fails Refusal {
  proved require catalog.is_sound() and builder.is_sound(catalog.room())
  claim if succeeds { catalog.is_sound() and builder.is_sound(catalog.room()) }

  if purpose is some(:code(code)) {
    if code.size != given.size() {
      fail Refusal { reason: "{name} has {given.size()} bytes, but the code has {code.size}" }
    }

    return builder.add_code(edit catalog, code)
  }

  catalog.count_member()
  role: Role? = if purpose is some(:role(marked)) { marked } else { none }
  builder.add_field(edit catalog, name, given, role)
}

fn counter_for(builder: Builder, depending: Depending) -> Counter fails Refusal {
  key = depending.counter.key()
  if builder.find_counter(depending.least, name => cobol_key(name) == key) is some(counter) {
    return counter
  }

  fail Refusal {
    reason: "the counter {depending.counter.text} must be an earlier whole number"
      + " that {builder.name} shows, outside any table",
  }
}
