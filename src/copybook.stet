// Nests copybooks' entries into records, and refuses any whose fields' places would be a guess.
import ./cobol { Scanner }
import ./entry { Entry, record_level }
import ./item { Area, Content, Item }
import ./names { check_name, cobol_key }
import ./number { Usage }
import ./picture { Picture }
import ./refusal { Refusal }
import ./sizes { max_record_length }

const max_entries = 50_000  // over all of the copybooks

// A level 01. `names` gives the number of each item in it.
pub data Record { root: Item, names: Names }

pub type Copybooks {
  records: List<Frozen<Record>> = [],
  names: Names = Names {},  // of the records
  entries: Size = 0,
  open: OpenCopybook? = none,
}

// A copybook that hasn't reached its END-COPYBOOK.
type OpenCopybook {
  scanner: Scanner = Scanner {},
  items: List<OpenItem> = [],  // the latest entry and the groups around it, outermost first
  names: Names = Names {},  // in the latest record
  redefinable: Redefinable = Redefinable {},  // by a level 01
}

// An item that the next entry may still go under.
type OpenItem {
  number: Size,
  entry: Entry,
  usage: Usage?,  // its own, or else that of a group around it
  picture: Picture?,
  areas: List<Area> = [],
  redefinable: Redefinable = Redefinable {},
}

// The size of each named description of the latest area, which is all that may be redefined.
type Redefinable { sizes: Map<Text, Size> = Map() }

// Gives a number for each name, whatever its case, or none if it has been given several.
pub type Names { numbers: Map<Text, Size?> = Map() }

pub fn Copybooks.new() -> Copybooks { Copybooks {} }

pub fn Copybooks.begin(edit self) { @open = OpenCopybook {} }

// True between COPYBOOK and END-COPYBOOK.
pub fn Copybooks.is_open(self) -> Bool { @open is not none }

pub fn Copybooks.add_line(edit self, text: Str, line: Int) fails Refusal {
  var book = @open.take() else panic("a copybook is open")
  if text.trim() == "END-COPYBOOK" {
    if book.scanner.pending.last() is some(word) { fail word.refusal("the entry has no period") }
    return @close_items(edit book, record_level)
  }

  for words in book.scanner.add_line(text, line) {
    if @entries >= max_entries { fail Refusal { reason: "more than {max_entries} entries" } }
    @entries += 1
    if entry.parse(words) is some(next) {
      @close_items(edit book, next.level)
      book.open_item(@entries, next)
    }
  }

  // Commands after a forgotten END-COPYBOOK have no period to wait for.
  if book.scanner.pending.first() is some(word) { _ = entry.parse_level(word) }
  @open = book
}

pub fn Copybooks.find(self, name: Str) -> Frozen<Record> fails Refusal {
  @records[@names.find(name)]
}

// Closes the items that an entry at `level` can't be under.
fn Copybooks.close_items(edit self, edit book: OpenCopybook, level: Int) fails Refusal {
  while book.items.last() is some(last) and last.entry.level >= level {
    open = book.items.pop() else panic("an item is open")
    described = copy open.entry
    closed = open.close()
    if edit book.items.last() is some(group) {
      group.add(described, closed)
    } else {
      book.redefinable.add(described, closed.size)
      if closed.name is some(name) { @names.add(name, @records.size) }
      @records.push(Frozen.of(Record { root: closed, names: replace(edit book.names, Names {}) }))
    }
  }
}

fn OpenCopybook.open_item(edit self, number: Size, take next: Entry) fails Refusal {
  var usage = next.usage
  if @items.last() is some(group) {
    if group.picture is not none {
      fail group.entry.refusal("has a PIC, so it can't be a group")
    }

    usage = group.usage else next.usage
    if next.usage is some(own) and usage != own {
      fail next.refusal("contradicts its group's usage")
    }
  } else if next.level != record_level {
    fail next.refusal("isn't under a level 01")
  } else if next.occurs is not none {
    fail next.refusal("is a record, so it can't have OCCURS")
  }

  var parsed: Picture? = none
  if next.picture is some(word) {
    parsed = picture.parse(word.key(), usage else :zoned) catch e { fail word.refusal(e.reason) }
  }

  if next.name is some(name) { @names.add(name, number) }
  @items.push(OpenItem { number, entry: next, usage, picture: parsed })
}

fn OpenItem.close(take self) -> Item fails Refusal {
  if @picture is none and @areas.is_empty() { fail @entry.refusal("has no PIC, and no fields") }
  content: Content = if @picture is some(given) { :field(given) } else { :group(take @areas) }
  closed = Item.new(@number, @entry, content)
  if closed.size > max_record_length {
    fail @entry.refusal("is longer than {max_record_length} bytes")
  }

  closed
}

fn OpenItem.add(edit self, described: Entry, take inner: Item) fails Refusal {
  @redefinable.add(described, inner.size)
  if described.redefines is none {
    @areas.push(Area.new(inner))
  } else {
    @areas[@areas.size - 1].redefine(inner)
  }
}

fn Redefinable.add(edit self, described: Entry, size: Size) fails Refusal {
  if described.redefines is some(word) {
    room = @sizes.get(word.key())
      else fail word.refusal("REDEFINES must name the item just before, at its own level")
    if size > room {
      fail described.refusal("has {size} bytes, but redefines {word.text}, which has {room}")
    }
  } else {
    @sizes = Map()
  }

  if described.name is some(name) { @sizes[cobol_key(name)] = size }
}

fn Names.add(edit self, name: Str, number: Size) {
  key = cobol_key(name)
  @numbers[key] = if @numbers.has(key) { none } else { some(number) }
}

pub fn Names.find(self, name: Str) -> Size fails Refusal {
  check_name(name)
  found = @numbers.get(cobol_key(name)) else fail Refusal { reason: "the name {name} is unknown" }
  found else fail Refusal { reason: "the name {name} is ambiguous" }
}
