// The names of perils, plans and layers, which reports print and options refer to.

pub type Name = Text
  where not it.is_blank(), "must be a line of text that isn't blank",
    is_printable(it), "has an invisible or control character"

fn is_printable(name: Str) -> Bool {
  not name.char_list().any(c => Int(c) < 32 or c.is_unsafe_to_print())
}

pub fn are_distinct<T>(items: [T], name_of: fn(T) -> Text) -> Bool {
  Set.of(items.map(name_of)).size == items.size
}
