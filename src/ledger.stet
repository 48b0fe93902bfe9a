// What an extract's bytes come to, by the rules in NOTES.md. This is only for claims, and never
// runs.
import ./contents { Figure }
import ./layout { Kind, Layouts }

// A record that isn't good has no figures.
pub spec data Entry { kind: Kind, is_good: Bool, figures: List<Figure> }

pub spec fn bad_entry(kind: Kind) -> Entry { Entry { kind, is_good: false, figures: [] } }

// A record that's cut short or has an unknown code may have been a detail.
pub spec fn entry_of(layouts: Layouts, bytes: [u8]) -> Entry {
  opaque
  if bytes.size != layouts.length { return bad_entry(:detail) }
  found = layouts.by_code.get(contents.bytes_at(layouts.code, bytes)) else return bad_entry(:detail)
  if not contents.is_readable(found.body, bytes) { return bad_entry(found.kind) }
  Entry {
    kind: found.kind,
    is_good: true,
    figures: contents.figures(found.body, bytes, `""`, layouts.places),
  }
}

// All of the records in these bytes. The last may be cut short.
pub spec fn entries(layouts: Layouts, bytes: [u8]) -> [Entry] {
  if bytes.is_empty() or layouts.length == 0 { return [] }
  last = (bytes.size - 1) / layouts.length * layouts.length
  entries(layouts, bytes[..last]) + [entry_of(layouts, bytes[last..])]
}

pub proof fn one_more_entry(layouts: Layouts, before: [u8], next: [u8]) {
  require 1 <= next.size <= layouts.length and before.size % layouts.length == 0
  claim entries(layouts, before + next) == entries(layouts, before) + [entry_of(layouts, next)]
}
