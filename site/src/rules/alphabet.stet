// The order in which pupils' and observers' names are listed.
import unicode
import extra/text_order

// Names that differ only in an accent mustn't tie, or their order would depend on who came first.
pub fn alphabetical_key(name: Str) -> (Text, Text) {
  (text_order.sort_key(name), unicode.name_key(name))
}
