// The fields and groups of a copybook's record, and the room that COBOL gives each.
import ./entry { Entry, Occurs }
import ./picture { Picture }
import ./storage

pub type Item {
  pub readonly number: Size,  // which rises through the copybook, and tells items apart
  pub readonly name: Text?,
  pub readonly occurs: Occurs?,
  pub readonly content: Content,
  pub readonly size: Size,       // with every repeat
  pub readonly is_filler: Bool,  // if it has nothing to show, however it's redefined
}
  claim @size == (@occurs?.times else 1) * storage.size_of(@content)

pub type Content = field(Picture) | group(List<Area>)

// A run of bytes, with its original description and then any that redefine it.
pub type Area { pub readonly versions: List<Item> }
  claim not @versions.is_empty()
    and every version in @versions { version.size <= @versions[0].size }

pub fn Item.new(number: Size, entry: Entry, take content: Content) -> Item {
  (size, is_filler) = match content {
    :field(picture) => (picture.size(), entry.name is none)
    :group(areas) => (
      areas.sum(area => area.size()),
      (entry.name is none or entry.occurs is none)
        and areas.all(area => area.versions.all(version => version.is_filler)),
    )
  }

  times = entry.occurs?.times else 1
  Item { number, name: entry.name, occurs: entry.occurs, content, size: times * size, is_filler }
}

// An area, by the number of its original, and a position among its versions.
pub data Step { original: Size, version: Size }

// Returns the way down to the item with this number, which has to be this one or in it.
pub fn Item.path_to(self, number: Size) -> List<Step> {
  if number == @number { return [] }
  :group(areas) = @content else panic("the item is in this one")
  versions = areas[areas.partition_point(area => area.versions[0].number <= number) - 1].versions
  version = versions.partition_point(each => each.number <= number) - 1
  [Step { original: versions[0].number, version }] + versions[version].path_to(number)
}

pub fn Area.new(take original: Item) -> Area { Area { versions: [original] } }

pub fn Area.size(self) -> Size { @versions[0].size }

pub fn Area.redefine(edit self, take item: Item) {
  require item.size <= @size()

  @versions.push(item)
}
