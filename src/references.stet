// Finds the ids in a receipt's reference, among whatever else the payer and the bank wrote.
import ./figures
import ./records { DocumentKind }
import ./words { Phrase, Word }

// Shorter numbers turn up in references by chance, as days, months and "1 of 2".
const min_bare_digits = 4

// Fewer digits join up into an id by chance, as 30/01 and 10:42 would.
const min_respaced_digits = 7

// Fewer letters turn up by chance in a code, and after an id they make it another id.
const min_word_letters = 3

// The positions of the documents that go by each id.
pub type Ids {
  by_words: Map<List<Text>, List<Size>> = Map(),
  by_spelling: Map<Text, List<Size>> = Map(),  // The key is the words with nothing between them.
  invoices_by_number: Map<Text, List<Size>> = Map(),
  as_written: Map<Size, Text> = Map(),  // The key is a position.
  most_words: Size = 0,
  longest_spelling: Size = 0,
}

pub fn Ids.new() -> Ids { Ids {} }

pub fn Ids.add(edit self, kind: DocumentKind, id: Str, position: Size) {
  @as_written[position] = id.trim()
  id_words = words.split(id)
  @by_words.get_or_insert(id_words, []).push(position)
  @most_words = max(@most_words, id_words.size)

  spelling = id_words.join("")
  if not words.is_number(spelling) or spelling.size >= min_respaced_digits {
    @longest_spelling = max(@longest_spelling, spelling.size)
    @by_spelling.get_or_insert(spelling, []).push(position)
  }

  if kind is :invoice and bare_number(id_words) is some(number) {
    @invoices_by_number.get_or_insert(number, []).push(position)
  }
}

// Returns the 1042 of INV-1042, which is often all that a customer writes.
fn bare_number(id_words: [Text]) -> Text? {
  [_, number] = id_words else return none
  is_bare = words.is_number(number) and number.size >= min_bare_digits
  if is_bare and not words.is_number(id_words[0]) { number } else { none }
}

// The words from `start` up to `end` read as the id of each of the documents.
pub data Mention {
  start: Size,
  end: Size,
  documents: List<Size>,
  has_letters: Bool,
  is_year: Bool,  // It's a number alone that follows a month's name, and could be its year.
}

// `is_own` says whether a document is the payer's.
pub fn Ids.mentions(self, reference: Str, is_own: fn(Size) -> Bool) -> List<Mention> {
  var text = Reference.new(reference), found = List<Mention>(), at = 0
  while at < text.texts.size {
    if @likeliest(text, at, is_own) is some(mention) {
      at = mention.end
      if text.figure_joined_to(mention.start, at) is some(size) {
        for later in at + 1..at + size { text.continues_figure[later] = true }
      }

      found.push(mention)
    } else {
      at += 1
    }
  }

  without_chance_ones(found, text.phrase.words)
}

type Reference { phrase: Phrase, texts: List<Text>, continues_figure: List<Bool> }

fn Reference.new(reference: Str) -> Reference {
  phrase = words.with_gaps(reference)
  Reference {
    phrase,
    texts: phrase.words.map(word => word.text),
    continues_figure: figures.continuations(phrase.words),
  }
}

fn Reference.mention(self, start: Size, end: Size, take documents: List<Size>) -> Mention {
  is_year = end == start + 1 and figures.ends_with_month_and_year(@texts[..end])
  Mention { start, end, documents, has_letters: @has_letters(start, end), is_year }
}

fn Reference.has_letters(self, start: Size, end: Size) -> Bool {
  not @texts[start..end].all(word => words.is_number(word))
}

// Counts the words of a date or an amount that a hyphen or a comma joins to an id with letters. The
// id's own digits keep it from being recognized otherwise, as in INV-2031-2027-01-07.
fn Reference.figure_joined_to(self, start: Size, end: Size) -> Size? {
  is_joined = @phrase.gap_before(end) is "-" | "," and @has_letters(start, end)
  if is_joined { figures.leading_size(@phrase.words[end..]) } else { none }
}

// An id may have a whole date or amount in it, but can't begin or end inside one.
fn Reference.cuts_a_figure(self, start: Size, end: Size) -> Bool {
  @continues_figure[start] or @continues_figure.get(end) == true
}

// An id as it's written goes first, unless the same words also read as the payer's own document.
fn Ids.likeliest(self, text: Reference, at: Size, is_own: fn(Size) -> Bool) -> Mention? {
  tried = [@longest_id(text, at), @own_number(text, at, is_own), @respaced_id(text, at)]
  readings = tried.filter_map(reading => reading)
  first = try readings.first()
  own = readings.first_where(
    reading => reading.end == first.end and reading.documents.any(position => is_own(position))
  )
  own else first
}

// Once an id is there just as it's written, with a space after it, a longer one has to be as it's
// written too. So "INV-1001 A/C" doesn't name INV-1001A.
fn Ids.longest_id(self, text: Reference, start: Size) -> Mention? {
  var longest: Mention? = none, is_complete = false
  for end in start + 1..min(start + @most_words, text.texts.size) + 1 {
    alike = @by_words.get(text.texts[start..end]) else continue

    // An id as it's written may only seem to end inside a figure, as in INV-1001,07-01-2027.
    is_cut = text.cuts_a_figure(start, end)
    if is_cut and (text.continues_figure[start] or text.figure_joined_to(start, end) is none) {
      continue
    }

    if longest is some(shorter)
        and shorter.documents.any(
          position => starts_with_space(@gap_after(position, text, start))
        ) {
      is_complete = true
    }

    documents = if is_complete or is_cut {
      alike.filter(position => @gap_after(position, text, start) is not none)
    } else {
      @with_same_commas(alike, text, start, end)
    }

    if not documents.is_empty() { longest = text.mention(start, end, documents) }
  }

  longest
}

fn Ids.id(self, position: Size) -> Phrase {
  words.with_gaps(@as_written.get(position) else panic("each position has an id"))
}

// The reference has the words of the document's id at `start`. If it has the id just as it's
// written, this returns the gap that follows.
fn Ids.gap_after(self, position: Size, text: Reference, start: Size) -> Text? {
  id = @id(position)
  is_as_written = text.phrase.gap_before(start).ends_with(id.gap_before(0))
    and every at in 1..id.words.size { text.phrase.gap_before(start + at) == id.gap_before(at) }
  if not is_as_written { return none }
  Text(try text.phrase.gap_before(start + id.words.size).strip_prefix(id.tail))
}

fn starts_with_space(gap: Str?) -> Bool { gap?.chars.first()?.is_space() == true }

// Returns the documents whose ids have each comma that the reference has between these words.
fn Ids.with_same_commas(
  self,
  documents: [Size],
  text: Reference,
  start: Size,
  end: Size,
) -> List<Size> {
  crossed = find_commas(text.phrase.words[start..end])
  documents.filter(position => crossed.all(at => find_commas(@id(position).words).has(at)))
}

// Returns the size of the letters and digits before each comma between the words.
fn find_commas(text: [Word]) -> List<Int> {
  var found = List<Int>(), size = 0
  for word in text {
    if size > 0 and word.gap.has(',') { found.push(size) }
    size += word.text.size
  }

  found
}

// A number alone could be anything, so it only names one of the payer's own invoices.
fn Ids.own_number(self, text: Reference, at: Size, is_own: fn(Size) -> Bool) -> Mention? {
  if text.cuts_a_figure(at, at + 1) { return none }
  documents = (try @invoices_by_number.get(text.texts[at])).filter(position => is_own(position))
  if documents.is_empty() { none } else { text.mention(at, at + 1, documents) }
}

// Finds the longest id that has lost or gained gaps, as INV-2026-001 has in INV2026001. The digits
// of a date or an amount are never joined up.
fn Ids.respaced_id(self, text: Reference, start: Size) -> Mention? {
  var longest: Mention? = none, spelling = ""
  for end in start + 1..text.texts.size + 1 {
    spelling.add(text.texts[end - 1])
    if spelling.size > @longest_spelling or text.cuts_a_figure(start, end) { break }
    documents = @with_same_commas(@by_spelling.get(spelling) else continue, text, start, end)
    if not documents.is_empty() { longest = text.mention(start, end, documents) }
  }

  longest
}

// Leaves out an id that is only the start of a longer one, as in INV-100B, or that a code happens
// to have inside it, as GB29NWBK6016 has 29.
fn without_chance_ones(mentions: [Mention], text: [Word]) -> List<Mention> {
  var is_stray = List.filled(text.size, true)
  for mention in mentions {
    for at in mention.start..mention.end { is_stray[at] = false }
  }

  is_in_code = find_codes(text, is_stray)
  mentions.filter(mention => {
    Mention { start, end, .. } = mention
    has_suffix =
      text.get(end) is some(next) and is_stray[end] and next.gap == "" and not is_spelled(next)
    not has_suffix and (is_spelled(text[start]) or not (is_in_code[start] or is_in_code[end - 1]))
  })
}

// Says of each word whether it's run together with a number that is no part of an id.
fn find_codes(text: [Word], is_stray: [Bool]) -> List<Bool> {
  var is_in_code = List<Bool>(), has_stray_number = false
  for at, word in text {
    if is_stray[at] and words.is_number(word.text) { has_stray_number = true }
    if text.get(at + 1)?.gap != "" {
      is_in_code.grow_to(at + 1, has_stray_number)
      has_stray_number = false
    }
  }

  is_in_code
}

// Says whether this is a word of some language. Outside ASCII, one character may be.
fn is_spelled(word: Word) -> Bool {
  not words.is_number(word.text)
    and (word.text.size >= min_word_letters or not word.text.is_ascii())
}
