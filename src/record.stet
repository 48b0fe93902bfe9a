// Decodes one record by its layout.
import ./batch { Trailer }
import ./contents { Figure }
import ./ebcdic
import ./whole_file { FileTrailer }
import ./layout { Block, Field, Group, Layout, Member, Room }
import ./money { Money }
import ./number { Places }
import ./subtotals { Posting }

// An amount that no CATEGORY field covers goes with those whose category is blank.
const blank_category = `""`

pub type Reading {
  places: Places,                 // of the amounts and the sum
  pub readonly shown: Text = "",  // every field's name and value
  pub readonly postings: List<Posting> = [],
  count: i128? = none,
  sum: Money? = none,
  batches: i128? = none,
  pub readonly figures: ProofOnly<List<Figure>> = proof_only([]),  // those that have been read
}
  claim contents.as_figures(@postings) == contents.amounts(@figures)
  claim @count == contents.stated(:count, @figures) and @sum == contents.stated(:sum, @figures)
  claim @batches == contents.stated(:batches, @figures)

pub fn Reading.trailer(self) -> Trailer? { Trailer { count: try @count, sum: try @sum } }

pub fn Reading.file_trailer(self) -> FileTrailer {
  FileTrailer { batches: @batches, count: @count, sum: @sum }
}

// A field that couldn't be read. `path` names it, as in entry[2].amount.
pub data BadField { path: Text, problem: Text }

pub fn read(layout: Layout, places: Places, bytes: [u8]) -> Reading fails BadField {
  proved require layout.body.is_sound(Room.at(places)) and layout.body.size == bytes.size

  // No bytes can cause an overflow, or a read outside the record. Groups nest only 7 deep.
  claim never panics except ["deep recursion"]

  // One bad digit, sign or counter anywhere in use makes the record bad, and nothing else does.
  claim succeeds == contents.is_readable(layout.body, bytes)

  // Every amount, count and sum is read once, at its exact value and under its own category.
  claim if succeeds {
    result.figures == contents.figures(layout.body, bytes, `""`, places)
  }

  var reading = Reading { places }
  reading.add_block(layout.body, bytes, blank_category)
  reading
}

fn Reading.add_block(edit self, block: Block, bytes: [u8], outer_category: Str) fails BadField {
  proved require block.is_sound(Room.at(@places)) and block.size == bytes.size
  claim never panics except ["deep recursion"]
  claim succeeds == contents.is_readable(block, bytes)
  claim @places == old @places
  claim if succeeds {
    @figures == old @figures + contents.figures(block, bytes, outer_category, @places)
  }

  category = if block.category is some(field) {
    show(field, field.span.within(bytes))
  } else {
    copy outer_category
  }

  prove category == contents.category_of(block, bytes, outer_category)
  for at, member in block.members {
    invariant @figures
      == old @figures + block.members[..at].flat_map(
        each => contents.member_figures(each, bytes, category, @places)
      )

    if at > 0 { @shown.push(' ') }
    match member {
      :field(field) => @add_field(field, field.span.within(bytes), category)
      :group(group) => @add_group(group, bytes, category)
    }
  }
}

fn Reading.add_field(edit self, field: Field, raw: [u8], category: Str) fails BadField {
  proved require field.is_sound(Room.at(@places)) and field.span.size == raw.size
  claim never panics
  claim succeeds == contents.is_good_field(field, raw)
  claim if succeeds {
    @figures == old @figures + contents.field_figures(field, raw, category, @places)
  }

  claim if succeeds and field.picture is :number(format) {
    @shown == old @shown + "{field.name}=" + number.written(format.value_of(raw), format.places)
  }

  @shown.add("{field.name}={show(field, raw)}")

  role = field.role else return
  :number(format) = field.picture else return
  value = decode(field.name, format, raw)
  prove if role is :amount | :sum {
    value.abs() < pow10(money.max_digits - (@places - format.places))
  } by {
    pow10_grows(format.digits, money.max_digits - (@places - format.places))
  }

  match role {
    :amount =>
      @postings.push(Posting { category, amount: money.scale(value, format.places, @places) })
    :count => @count = value
    :batches => @batches = value
    :sum => @sum = money.scale(value, format.places, @places)
    :category => {}  // add_block has read it, since it may come after its amounts.
  }

  @figures = proof_only(@figures + contents.field_figures(field, raw, category, @places))
}

// Items that aren't in use aren't read, since a mainframe often leaves them blank.
fn Reading.add_group(edit self, group: Group, bytes: [u8], category: Str) fails BadField {
  proved require Member.group(group).is_sound(Room.at(@places)) and group.span.end() <= bytes.size
  claim never panics except ["deep recursion"]
  claim succeeds == contents.is_good_group(group, bytes)
  claim @places == old @places
  claim if succeeds {
    @figures == old @figures + contents.member_figures(:group(group), bytes, category, @places)
  }

  items = group.span.within(bytes)
  size = group.item.size
  @shown.add("{group.name}=[")
  for at in 0..items_in_use(group, bytes) {
    invariant @figures == old @figures + contents.item_figures(group, bytes, at, category, @places)

    prove items[at * size..(at + 1) * size] == contents.item_bytes(group, bytes, at)
    @shown.add(if at > 0 { " \{" } else { "\{" })
    @add_block(group.item, items[at * size..(at + 1) * size], category) catch bad {
      fail BadField { ..bad, path: "{group.name}[{at + 1}].{bad.path}" }
    }

    @shown.push('}')
  }

  @shown.push(']')
}

fn items_in_use(group: Group, bytes: [u8]) -> Size fails BadField {
  proved require group.counter is not some(counter) or counter.ends_by(bytes.size)
  claim succeeds == contents.has_good_counter(group, bytes)
  claim if succeeds { result == contents.used_items(group, bytes) }

  counter = group.counter else return group.times
  used = decode(counter.name, counter.format, counter.span.within(bytes))
  if counter.least <= used <= group.times { return Int(used) }
  fail BadField {
    path: counter.name,
    problem: "{used} isn't from {counter.least} to {group.times}",
  }
}

fn show(field: Field, raw: [u8]) -> Text fails BadField {
  proved require raw.size == field.picture.size()
  claim never panics

  match field.picture {
    :text(_) => ebcdic.quoted(raw)
    :number(format) => number.show(decode(field.name, format, raw), format.places)
  }
}

fn decode(name: Str, format: number.Format, raw: [u8]) -> i128 fails BadField {
  proved require raw.size == format.size()
  claim never panics
  claim if succeeds {
    result.abs() < pow10(format.digits) <= pow10(number.max_digits)
  }

  format.decode(raw) catch flaw {
    what = match flaw {
      :bad_digit => "bad digit"
      :bad_sign => "bad sign"
      :too_many_digits => "too many digits"
    }

    fail BadField { path: name, problem: "{what} in X'{ebcdic.hex(raw)}'" }
  }
}
