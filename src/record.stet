// Decodes one record by its layout.
import ./ebcdic
import ./layout { Field, Layout }
import ./number

// `shown` is every field's name and value, with a space before each.
pub data Reading { shown: Text = "" }

// The first field of a record that couldn't be read. `path` names it.
pub data BadField { path: Text, problem: Text }

pub fn read(layout: Layout, bytes: [u8]) -> Reading fails BadField {
  var reading = Reading {}
  for field in layout.fields { reading.shown.add(" {field.name}={show(field, bytes)}") }
  reading
}

fn show(field: Field, bytes: [u8]) -> Text fails BadField {
  match field.picture {
    :text(_) => ebcdic.quoted(field.span.within(bytes))
    :number(format) => number.show(decode(field, format, bytes), format.places)
  }
}

fn decode(field: Field, format: number.Format, bytes: [u8]) -> i128 fails BadField {
  raw = field.span.within(bytes)
  format.decode(raw) catch flaw {
    what = match flaw {
      :bad_digit => "bad digit"
      :bad_sign => "bad sign"
    }

    fail BadField { path: field.name, problem: "{what} in X'{ebcdic.hex(raw)}'" }
  }
}
