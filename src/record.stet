// Decodes one record by its layout.
import ./ebcdic
import ./layout { Block, Field, Group, Layout }
import ./number

// `shown` is every field's name and value.
pub data Reading { shown: Text = "" }

// The first field of a record that couldn't be read. `path` names it, as in entry[2].amount.
pub data BadField { path: Text, problem: Text }

pub fn read(layout: Layout, bytes: [u8]) -> Reading fails BadField {
  var reading = Reading {}
  reading.add_block(layout.body, bytes)
  reading
}

fn Reading.add_block(edit self, block: Block, bytes: [u8]) fails BadField {
  for at, member in block.members {
    if at > 0 { @shown.push(' ') }
    match member {
      :field(field) => @shown.add("{field.name}={show(field, bytes)}")
      :group(group) => @add_group(group, bytes)
    }
  }
}

// Items that aren't in use aren't read, since a mainframe often leaves them blank.
fn Reading.add_group(edit self, group: Group, bytes: [u8]) fails BadField {
  items = group.span.within(bytes)
  size = group.item.size
  @shown.add("{group.name}=[")
  for at in 0..items_in_use(group, bytes) {
    @shown.add(if at > 0 { " \{" } else { "\{" })
    @add_block(group.item, items[at * size..(at + 1) * size]) catch bad {
      fail BadField { ..bad, path: "{group.name}[{at + 1}].{bad.path}" }
    }

    @shown.push('}')
  }

  @shown.push(']')
}

fn items_in_use(group: Group, bytes: [u8]) -> Size fails BadField {
  counter = group.counter else return group.times
  used = decode(counter.name, counter.format, counter.span.within(bytes))
  if 0 <= used <= group.times { return Int(used) }
  fail BadField { path: counter.name, problem: "{used} isn't from 0 to {group.times}" }
}

fn show(field: Field, bytes: [u8]) -> Text fails BadField {
  match field.picture {
    :text(_) => ebcdic.quoted(field.span.within(bytes))
    :number(format) =>
      number.show(decode(field.name, format, field.span.within(bytes)), format.places)
  }
}

fn decode(name: Str, format: number.Format, raw: [u8]) -> i128 fails BadField {
  format.decode(raw) catch flaw {
    what = match flaw {
      :bad_digit => "bad digit"
      :bad_sign => "bad sign"
    }

    fail BadField { path: name, problem: "{what} in X'{ebcdic.hex(raw)}'" }
  }
}
