// Where COBOL puts each field of a record. This is only for claims, and never runs.
import ./item { Area, Content, Item }
import ./layout { Block, Member }

// The bytes that an item takes, leaving out its own repeats.
pub spec fn size_of(content: Content) -> Int {
  match content {
    :field(picture) => picture.size()
    :group(areas) => room_for(areas)
  }
}

// Areas follow each other with no gaps, and a redefinition takes no room of its own.
pub spec fn room_for(areas: [Area]) -> Int { areas.sum(area => area.versions[0].size) }

// True if it holds a DEPENDING ON table, in any description. Its size above is then only its most.
pub spec fn varies(content: Content) -> Bool { content is :group(areas) and any_varies(areas) }

pub spec fn any_varies(areas: [Area]) -> Bool {
  any area in areas {
    any version in area.versions { version.counter is not none }
  }
}

pub spec fn moves_only_filler(areas: [Area]) -> Bool {
  every at, area in areas {
    not any_varies(areas[..at]) or every version in area.versions { version.is_filler }
  }
}

// True if all that the block reads is where COBOL has it, for a record that begins the block.
pub spec fn follows(block: Block, record: Item) -> Bool {
  every member in block.members { gives(record, 0, member) }
}

// True if the member is a field or a table of the item that begins at `start`, in its right place,
// and no counter can move it from there.
pub spec fn gives(item: Item, start: Int, member: Member) -> Bool {
  occurs = item.occurs else return holds(item, start, member)
  member is :group(group)
    and group.span.offset == start
    and group.times == occurs.times
    and group.item.size == size_of(item.content)
    and not varies(item.content)
    and every inner in group.item.members { holds(item, 0, inner) }
}

// The same, for just one of the item's repeats. Every description of an area begins where it does.
pub spec fn holds(item: Item, start: Int, member: Member) -> Bool {
  match item.content {
    :field(picture) => member is :field(field)
      and item.name == field.name
      and field.picture == picture
      and field.span.offset == start
      and field.span.size == picture.size()
    :group(areas) => any at, area in areas {
      not any_varies(areas[..at])
        and any version in area.versions { gives(version, start + room_for(areas[..at]), member) }
    }
  }
}
