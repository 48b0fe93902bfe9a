// The layouts of an extract's records, once definition.stet has checked them.
import ./number { Format }
import ./picture { Picture }

// A place in the nearest enclosing block.
pub data Span { offset: Size, size: Size }

pub fn Span.within(self, bytes: [u8]) -> [u8] { bytes[@offset..@offset + @size] }

pub data Field { name: Text, span: Span, picture: Picture }

// A whole record, or one item of a repeated group.
pub data Block { size: Size = 0, members: List<Member> = [] }

pub type Member = field(Field) | group(Group)

// There's room for `times` items, and `counter` says how many are in use, if not all of them are.
pub data Group { name: Text, span: Span, times: Size, counter: Counter?, item: Block }

// A whole number that comes before its group, in the same block.
pub data Counter { name: Text, span: Span, format: Format }

pub data Layout { name: Text, body: Block }

// Every record is `length` bytes long, and its type code at `code` chooses its layout.
pub data Layouts { length: Size, code: Span, by_code: Map<List<u8>, Layout> }
