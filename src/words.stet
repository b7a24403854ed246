// Splits what people and banks write into words that can be compared.
import unicode

// Returns the runs of letters and the runs of digits, in lower case and without accents, since
// banks often drop those. "Réf INV-007/b" gives ref, inv, 007 and b.
pub fn split(text: Str) -> List<Text> {
  var words = List<Text>(), previous = CharKind.separator
  for char in unicode.fold_full(unicode.nfkd(text)).chars {
    if is_accent(char) { continue }
    kind = kind_of(char)
    if kind != :separator {
      if kind != previous { words.push("") }
      words[words.size - 1].push_char(char)
    }

    previous = kind
  }

  words
}

pub fn is_number(word: Str) -> Bool { word.chars.all(char => unicode.is_digit(char)) }

type CharKind = letter | digit | separator

// The vowel signs of scripts such as Devanagari aren't letters to Unicode, but they tell names
// apart, so whatever isn't a digit, a space or punctuation counts as a letter.
fn kind_of(char: Char) -> CharKind {
  if unicode.is_digit(char) { return :digit }
  is_gap =
    char.is_space() or unicode.is_punctuation_or_symbol(char) or not unicode.is_printable(char)
  if is_gap { :separator } else { :letter }
}

fn is_accent(char: Char) -> Bool { char is '\u{300}'..='\u{36f}' }

expect split("Réf INV-007/b") == ["ref", "inv", "007", "b"]
expect split("inv007") == split("ＩＮＶ　００７")
expect split("Straße\t&\nSöhne") == ["strasse", "sohne"]
expect split("किरण") != split("करण")
expect split(" -- ").is_empty()
