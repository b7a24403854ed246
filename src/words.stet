// Splits what people and banks write into words that can be compared.
import text_search
import unicode

// `gap` has the spaces and punctuation that came just before the word.
pub data Word { gap: Text, text: Text }

// Returns the runs of letters and the runs of digits, in lower case and without accents, since
// banks often drop those. "Réf INV-007/b" gives ref, inv, 007 and b.
pub fn split(text: Str) -> List<Text> { with_gaps(text).words.map(word => word.text) }

// `tail` has the spaces and punctuation after the last word.
pub data Phrase { words: List<Word>, tail: Text }

pub fn Phrase.gap_before(self, at: Size) -> Str {
  if at == @words.size { @tail } else { @words[at].gap }
}

pub fn with_gaps(text: Str) -> Phrase {
  var words = List<Word>(), gap = "", previous = CharKind.separator
  for char in text_search.fold(unicode.nfkd(text)).chars {
    kind = kind_of(char)
    if kind is :separator {
      gap.push_char(char)
    } else {
      if kind != previous { words.push(Word { gap: replace(edit gap, ""), text: "" }) }
      words[words.size - 1].text.push_char(char)
    }

    previous = kind
  }

  Phrase { words, tail: gap }
}

pub fn is_number(word: Str) -> Bool { word.chars.all(char => unicode.is_digit(char)) }

type CharKind = letter | digit | separator

// The vowel signs of scripts such as Devanagari aren't letters to Unicode, but they tell names
// apart, so whatever isn't a digit, a space or punctuation counts as a letter.
fn kind_of(char: Char) -> CharKind {
  if unicode.is_digit(char) { return :digit }
  is_gap =
    char.is_space() or unicode.is_punctuation_or_symbol(char) or not unicode.is_printable(char)
  if is_gap { :separator } else { :letter }
}

expect split("Réf INV-007/b") == ["ref", "inv", "007", "b"]
expect split("inv007") == split("ＩＮＶ　００７")
expect split("Straße\t&\nSöhne") == ["strasse", "sohne"]
expect split("Ørsted Łódź Андрій") == split("ORSTED LODZ АНДРІЙ")
expect split("किरण") != split("करण")
expect split(" -- ").is_empty()
expect with_gaps("#a1, b").words.map(word => word.gap) == ["#", "", ", "]
expect with_gaps("(a) ").tail == ") "
