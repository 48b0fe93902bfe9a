// The layouts of an extract's records, once definition.stet has checked them.
import ./picture { Picture }

pub data Span { offset: Size, size: Size }

pub fn Span.within(self, bytes: [u8]) -> [u8] { bytes[@offset..@offset + @size] }

pub data Field { name: Text, span: Span, picture: Picture }

pub data Layout { name: Text, fields: List<Field> }

// Every record is `length` bytes long, and its type code at `code` chooses its layout.
pub data Layouts { length: Size, code: Span, by_code: Map<List<u8>, Layout> }
