// The fields and groups of a copybook's record, and the room that COBOL gives each.
import ./entry { Entry, Occurs }
import ./picture { Picture }

pub type Item {
  pub readonly number: Size,  // which rises through the copybook, and tells items apart
  pub readonly name: Text?,
  pub readonly occurs: Occurs?,
  pub readonly content: Content,
  pub readonly size: Size,       // with every repeat
  pub readonly is_filler: Bool,  // if it has nothing to show, however it's redefined
}

pub type Content = field(Picture) | group(List<Area>)

// A run of bytes, with its original description and then any that redefine it.
pub type Area { pub readonly versions: List<Item> }

pub fn Item.new(number: Size, entry: Entry, take content: Content) -> Item {
  (size, is_filler) = match content {
    :field(picture) => (picture.size(), entry.name is none)
    :group(areas) => (
      areas.sum(area => area.size()),
      (entry.name is none or entry.occurs is none)
        and areas.all(area => area.versions.all(version => version.is_filler)),
    )
  }

  times = entry.occurs?.times else 1
  Item { number, name: entry.name, occurs: entry.occurs, content, size: times * size, is_filler }
}

pub fn Area.new(take original: Item) -> Area { Area { versions: [original] } }

pub fn Area.size(self) -> Size { @versions[0].size }

pub fn Area.redefine(edit self, take item: Item) {
  require item.size <= @size()

  @versions.push(item)
}
