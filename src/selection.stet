// What a LAYOUT … FROM asks for of a copybook's record.
import ./copybook { Record }
import ./item { Area, Item }
import ./layout { Kind, Role }
import ./refusal { Refusal }
import ./sizes { parse_size }

pub data Selection {
  name: Text,  // of the layout
  kind: Kind,
  record: Frozen<Record>,
  marks: Map<Size, Mark> = Map(),      // by the number of the item
  choices: Map<Size, Choice> = Map(),  // by the number of the area's original
  skipped: Size = 0,
}

// A CODE or MARK command, which can't be carried out until the layout's END.
pub data Mark { name: Text, line: Int, purpose: Purpose }
pub type Purpose = code(List<u8>) | role(Role)

// Which of an area's descriptions to read, and the name in the USE that asked for it.
pub data Choice { version: Size, name: Text }

// Applies any command but END.
pub fn Selection.apply(edit self, words: [Str], line: Int) fails Refusal {
  match words {
    ["CODE", word, "IN", name] =>
      @add_mark(Mark { name, line, purpose: :code(layout.parse_code(word)) })
    ["MARK", name, word] => {
      role = Role.for_word(word) else fail Refusal { reason: "a role is {Role.choices()}" }
      @add_mark(Mark { name, line, purpose: :role(role) })
    }
    ["USE", name] => @add_use(name)
    ["SKIP", size] => @skipped += parse_size(size, "a skip")
    else => fail Refusal {
      reason: "expected CODE code IN field, MARK field role, USE item, SKIP size or END",
    }
  }
}

fn Selection.add_mark(edit self, take mark: Mark) fails Refusal {
  number = @record.names.find(mark.name)
  if @marks.has(number) {
    fail Refusal { reason: "{mark.name} already has a CODE or a MARK" }
  }

  @marks[number] = mark
}

// Chooses whichever description is or holds the item, in each area on the way down to it.
fn Selection.add_use(edit self, name: Str) fails Refusal {
  path = @record.root.path_to(@record.names.find(name))
  if path.all(step => step.version == 0) {
    fail Refusal { reason: "{name} isn't a redefinition, or in one" }
  }

  for step in path {
    choice = @choices.get_or_insert(step.original, Choice { version: step.version, name })
    if choice.version != step.version {
      fail Refusal { reason: "{name} and {choice.name} compete for the same bytes" }
    }
  }
}

pub fn Selection.version_of(self, area: Area) -> read Item {
  area.versions[@choices.get(area.versions[0].number)?.version else 0]
}
