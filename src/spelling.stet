// Comparing names without regard to case, accents, punctuation or "the".
import text_search
import unicode

// The same text for names that have the same words.
pub fn name_key(name: Str) -> Text { " {words_of(name, is_apostrophe).join(" ")} " }

// The words that she may mean by a name. A mark such as a hyphen may part two words or be inside
// one, and a mapper may have written them all as one.
pub fn readings(name: Str) -> List<List<Text>> {
  parted = words_of(name, is_apostrophe)
  if parted.is_empty() { return [] }

  var readings = List<List<Text>>()
  for words in [parted, words_of(name, _ => true), [parted.join("")]] {
    if not words.is_empty() { readings.push_unique(Set.of(words).keys()) }
  }

  readings
}

// Prepares a name on the map for `has_word`.
pub fn split_at_marks(name: Str) -> Text { spaced(name, _ => false) }

// Whether one of a split name's parts is this word, or several in a row make it. If it
// `may_go_on`, the word can end inside a part.
pub fn has_word(split_name: Str, word: Str, may_go_on: Bool = false) -> Bool {
  for at, byte in split_name.bytes {
    if byte == ' ' and begins_with_word(split_name.bytes[at + 1..], word, may_go_on) { return true }
  }

  false
}

fn begins_with_word(parts: [u8], word: [u8], may_go_on: Bool) -> Bool {
  var matched = 0
  for byte in parts {
    if matched == word.size { return may_go_on or byte == ' ' }
    if byte == ' ' { continue }
    if byte != word[matched] { return false }
    matched += 1
  }

  false
}

fn is_apostrophe(char: Char) -> Bool { char is '\'' | '’' }

fn words_of(name: Str, is_inside_word: fn(Char) -> Bool) -> List<Text> {
  spaced(name, is_inside_word).words().filter(word => word != "the").map(word => "{word}")
}

// A name without case, accents or marks, and with a space on both sides of each word.
fn spaced(name: Str, is_inside_word: fn(Char) -> Bool) -> Text {
  var text = " "
  for char in "{text_search.fold(name)} ".chars {
    if char is 'a'..='z' or not (char.is_space() or unicode.is_punctuation_or_symbol(char)) {
      text.push_char(char)
    } else if (char.is_space() or not is_inside_word(char)) and not text.ends_with(" ") {
      text.push(' ')
    }
  }

  text
}

expect name_key("The  Café-Bar (Njeri’s)") == " cafe bar njeris "
expect name_key("Bathe the theatre") == " bathe theatre "
expect readings("the M-Pesa shop") == [["m", "pesa", "shop"], ["mpesa", "shop"], ["mpesashop"]]
