// The layouts of an extract's records, once definition.stet has checked them.
import ./number { Format, Places }
import ./picture { Picture }

// A place in the nearest enclosing block.
pub data Span { offset: Size, size: Size }

pub fn Span.within(self, bytes: [u8]) -> [u8] { bytes[@offset..@offset + @size] }

pub data Field { name: Text, span: Span, picture: Picture, role: Role? }

// What a field means to its batch: an amount to add up, the category to put amounts in, or the
// count or sum that a trailer states.
pub table Role | word: Str  | belongs_in: Kind {
  amount       | "AMOUNT"   | :detail
  category     | "CATEGORY" | :detail
  count        | "COUNT"    | :trailer
  sum          | "SUM"      | :trailer
}

// Where a record stands in a batch. An `other` record, such as a file's own header, is in none.
pub table Kind | word: Str {
  header       | "HEADER"
  detail       | "DETAIL"
  trailer      | "TRAILER"
  other        | "OTHER"
}

// A whole record, or one item of a repeated group. Its `category` field, if it has one, covers the
// amounts in it and in any of its groups that have none of their own.
pub data Block { size: Size = 0, members: List<Member> = [], category: Field? = none }

pub fn Block.has_role(self, role: Role) -> Bool {
  @members.any(member => member is :field(field) and field.role == role)
}

pub type Member = field(Field) | group(Group)

// There's room for `times` items, and `counter` says how many are in use, if not all of them are.
pub data Group { name: Text, span: Span, times: Size, counter: Counter?, item: Block }

// A whole number that comes before its group, in the same block.
pub data Counter { name: Text, span: Span, format: Format }

pub data Layout { name: Text, kind: Kind, body: Block }

// Every record is `length` bytes long, and its type code at `code` chooses its layout. `places`
// is the most decimal places that any amount or sum has.
pub data Layouts { length: Size, code: Span, by_code: Map<List<u8>, Layout>, places: Places }
