// What a LAYOUT … FROM asks for of a copybook's record.
import ./copybook { Record }
import ./layout { Role }
import ./picture { max_record_length }
import ./refusal { Refusal, parse_size }

pub data Selection {
  record: Frozen<Record>,
  marks: Map<Size, Mark> = Map(),  // by the number of the item
  skipped: Size = 0,
}

// A CODE or MARK command, which can't be carried out until the layout's END.
pub data Mark { name: Text, line: Int, purpose: Purpose }
pub type Purpose = code(List<u8>) | role(Role)

// Applies any command but END.
pub fn Selection.apply(edit self, words: [Str], line: Int) fails Refusal {
  match words {
    ["CODE", word, "IN", name] =>
      @add_mark(Mark { name, line, purpose: :code(layout.parse_code(word)) })
    ["MARK", name, word] => {
      role = Role.for_word(word)
        else fail Refusal { reason: "a role is AMOUNT, CATEGORY, COUNT, SUM or BATCHES" }
      @add_mark(Mark { name, line, purpose: :role(role) })
    }
    ["SKIP", size] => @skipped += parse_size(size, max_record_length, "a skip")
    else => fail Refusal {
      reason: "expected CODE code IN field, MARK field role, SKIP size or END",
    }
  }
}

fn Selection.add_mark(edit self, take mark: Mark) fails Refusal {
  number = @record.names.find(mark.name)
  if @marks.has(number) {
    fail Refusal { reason: "{mark.name} already has a CODE or a MARK" }
  }

  @marks[number] = mark
}
