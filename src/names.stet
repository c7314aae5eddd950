// The ids and names that people choose.
import unicode

// A short id that fits in a path, such as "old-town".
pub type Slug = Text where is_slug(it), "must be 1 to 40 of a-z, 0-9, - and _"

fn is_slug(text: Str) -> Bool {
  1 <= text.size <= 40 and text.bytes.all(byte => byte is 'a'..='z' | '0'..='9' | '-' | '_')
}

pub type Name = Text where is_name(it), "must be 1 to 80 printable characters, with a word in them"

fn is_name(text: Str) -> Bool {
  chars = text.char_list()
  chars.size <= 80
    and not chars.any(char => char.is_unsafe_to_print())
    and chars.any(char => unicode.is_letter(char) or unicode.is_digit(char))
}

expect is_slug("old-town_2") and not is_slug("") and not is_slug("Old town")
expect is_name("Mama Njeri's") and is_name("मंदिर") and is_name("é".repeat(80))
expect not is_name(" ?! ") and not is_name("a\nb") and not is_name("a".repeat(81))
