// What people call a type, a layer, a vessel or anything else.
import unicode

// A stray space would make a second "Creamware" that looks like the first, and split its counts.
// The database refuses the other look-alikes, by `name_key` in database.stet.
pub type Name = Text
  where is_name(it), "must be 1 to 200 printable characters, with no space at either end"

fn is_name(text: Str) -> Bool {
  1 <= text.char_count() <= 200
    and unicode.trim(text) == text
    and not text.char_list().any(char => char.is_unsafe_to_print())
    and text.char_list().any(char => not char.is_space() and not unicode.is_default_ignorable(char))
}
