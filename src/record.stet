// Decodes one record by its layout.
import ./batch { Trailer }
import ./ebcdic
import ./layout { Block, Field, Group, Layout }
import ./money { Money }
import ./number { Places }

pub type Reading {
  places: Places,                 // of the amounts and the sum
  pub readonly shown: Text = "",  // every field's name and value
  pub readonly amounts: List<Money> = [],
  count: i128? = none,
  sum: Money? = none,
}

pub fn Reading.trailer(self) -> Trailer? { Trailer { count: try @count, sum: try @sum } }

// The first field of a record that couldn't be read. `path` names it, as in entry[2].amount.
pub data BadField { path: Text, problem: Text }

pub fn read(layout: Layout, places: Places, bytes: [u8]) -> Reading fails BadField {
  var reading = Reading { places }
  reading.add_block(layout.body, bytes)
  reading
}

fn Reading.add_block(edit self, block: Block, bytes: [u8]) fails BadField {
  for at, member in block.members {
    if at > 0 { @shown.push(' ') }
    match member {
      :field(field) => @add_field(field, field.span.within(bytes))
      :group(group) => @add_group(group, bytes)
    }
  }
}

fn Reading.add_field(edit self, field: Field, raw: [u8]) fails BadField {
  :number(format) = field.picture else return @shown.add("{field.name}={ebcdic.quoted(raw)}")
  value = decode(field.name, format, raw)
  @shown.add("{field.name}={number.show(value, format.places)}")

  role = field.role else return
  match role {
    :amount => @amounts.push(money.scale(value, format.places, @places))
    :count => @count = value
    :sum => @sum = money.scale(value, format.places, @places)
  }
}

// Items that aren't in use aren't read, since a mainframe often leaves them blank.
fn Reading.add_group(edit self, group: Group, bytes: [u8]) fails BadField {
  items = group.span.within(bytes)
  size = group.item.size
  @shown.add("{group.name}=[")
  for at in 0..items_in_use(group, bytes) {
    @shown.add(if at > 0 { " \{" } else { "\{" })
    @add_block(group.item, items[at * size..(at + 1) * size]) catch bad {
      fail BadField { ..bad, path: "{group.name}[{at + 1}].{bad.path}" }
    }

    @shown.push('}')
  }

  @shown.push(']')
}

fn items_in_use(group: Group, bytes: [u8]) -> Size fails BadField {
  counter = group.counter else return group.times
  used = decode(counter.name, counter.format, counter.span.within(bytes))
  if 0 <= used <= group.times { return Int(used) }
  fail BadField { path: counter.name, problem: "{used} isn't from 0 to {group.times}" }
}

fn decode(name: Str, format: number.Format, raw: [u8]) -> i128 fails BadField {
  format.decode(raw) catch flaw {
    what = match flaw {
      :bad_digit => "bad digit"
      :bad_sign => "bad sign"
    }

    fail BadField { path: name, problem: "{what} in X'{ebcdic.hex(raw)}'" }
  }
}
