// The fields and groups of a copybook's record, and the room that COBOL gives each.
import ./cobol { Word }
import ./entry { Entry, Occurs }
import ./picture { Picture }
import ./refusal { Refusal }
import ./storage

pub type Item {
  pub readonly number: Size,  // which rises through the copybook, and tells items apart
  line: Int,
  pub readonly name: Text?,
  pub readonly occurs: Occurs?,
  pub readonly content: Content,
  pub readonly size: Size,       // with every repeat
  pub readonly is_filler: Bool,  // if it has nothing to show, however it's redefined
  pub readonly counter: Word?,   // of a DEPENDING ON table that it is or holds
}
  claim @size == (@occurs?.times else 1) * storage.size_of(@content)
  claim (@counter is not none) == (@occurs?.depending is not none or storage.varies(@content))
  claim @occurs is none or not storage.varies(@content)
  claim @content is not :group(areas) or storage.moves_only_filler(areas)

pub type Content = field(Picture) | group(List<Area>)

// A run of bytes, with its original description and then any that redefine it.
pub type Area { pub readonly versions: List<Item> }
  claim not @versions.is_empty()
    and every version in @versions { version.size <= @versions[0].size }

pub fn Item.new(number: Size, entry: Entry, take content: Content) -> Item fails Refusal {
  inner = if content is :group(areas) { check_varying(areas) } else { none }
  if inner is some(word) and entry.occurs is not none {
    fail word.refusal("a DEPENDING ON table can't be inside another table")
  }

  (size, is_filler) = match content {
    :field(picture) => (picture.size(), entry.name is none)
    :group(areas) => (
      areas.sum(area => area.size()),
      (entry.name is none or entry.occurs is none)
        and areas.all(area => area.versions.all(version => version.is_filler)),
    )
  }

  times = entry.occurs?.times else 1
  Item {
    number,
    line: entry.line,
    name: entry.name,
    occurs: entry.occurs,
    content,
    size: times * size,
    is_filler,
    counter: entry.occurs?.depending?.counter else inner,
  }
}

// Returns the counter of the first DEPENDING ON table in the areas. COBOL moves whatever follows
// one, so that has to be filler.
fn check_varying(areas: [Area]) -> Word? fails Refusal {
  claim if succeeds { (result is not none) == storage.any_varies(areas) }
  claim succeeds == storage.moves_only_filler(areas)

  first = try areas.find_where(area => area.versions.any(version => version.counter is not none))
  for area in areas[first + 1..] {
    moved = area.versions.first_where(version => not version.is_filler) else continue
    fail Refusal {
      reason: "{moved.name else "FILLER"} follows a DEPENDING ON table, where only filler may be",
      line: moved.line,
    }
  }

  areas[first].versions.first_where(version => version.counter is not none)?.counter
}

// An area, by the number of its original, and a position among its versions.
pub data Step { original: Size, version: Size }

// Returns the way down to the item with this number, which has to be this one or in it.
pub fn Item.path_to(self, number: Size) -> List<Step> {
  if number == @number { return [] }
  :group(areas) = @content else panic("the item is in this one")
  versions = areas[areas.partition_point(area => area.versions[0].number <= number) - 1].versions
  version = versions.partition_point(each => each.number <= number) - 1
  [Step { original: versions[0].number, version }] + versions[version].path_to(number)
}

pub fn Area.new(take original: Item) -> Area { Area { versions: [original] } }

pub fn Area.size(self) -> Size { @versions[0].size }

pub fn Area.redefine(edit self, take item: Item) {
  require item.size <= @size()

  @versions.push(item)
}
