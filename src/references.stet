// Finds the ids in a receipt's reference, among whatever else the payer and the bank wrote.
import ./figures
import ./records { DocumentKey }
import ./words { Phrase, Word }

// Shorter numbers turn up in references by chance, as days, months and "1 of 2".
const min_bare_digits = 4

// Fewer digits join up into an id by chance, as 30/01 and 10:42 would.
const min_respaced_digits = 7

// Fewer letters turn up by chance in a code, and after an id they make it another id.
const min_word_letters = 3

// The positions of the documents that go by each id.
pub type Ids {
  by_words: Map<List<Text>, List<Size>> = Map(),
  by_spelling: Map<Text, List<Size>> = Map(),  // The key is the words with nothing between them.
  invoices_by_number: Map<Text, List<Size>> = Map(),
  as_written: List<DocumentKey> = [],  // These are by position.
  most_words: Size = 0,
  longest_spelling: Size = 0,
}

pub fn Ids.new() -> Ids { Ids {} }

// Gives the document the next position, starting from 0.
pub fn Ids.add(edit self, key: DocumentKey) {
  (kind, id) = key
  position = @as_written.size
  @as_written.push((kind, id.trim()))
  id_words = words.split(id)
  @by_words.get_or_insert(id_words, []).push(position)
  @most_words = max(@most_words, id_words.size)

  spelling = id_words.join("")
  if not words.is_number(spelling) or spelling.size >= min_respaced_digits {
    @longest_spelling = max(@longest_spelling, spelling.size)
    @by_spelling.get_or_insert(spelling, []).push(position)
  }

  if kind is :invoice and bare_number(id_words) is some(number) {
    @invoices_by_number.get_or_insert(number, []).push(position)
  }
}

// Returns the 1042 of INV-1042, which is often all that a customer writes.
fn bare_number(id_words: [Text]) -> Text? {
  [_, number] = id_words else return none
  is_bare = words.is_number(number) and number.size >= min_bare_digits
  if is_bare and not words.is_number(id_words[0]) { number } else { none }
}

// What a reference names. Each mention has the positions of the documents whose ids it reads as.
pub data Reading {
  mentions: List<List<Size>>,
  spells_an_invoice: Bool,  // It names one of the payer's invoices by more than a number.
}

// `is_own` says whether a document is the payer's.
pub fn Ids.read(self, reference: Str, is_own: fn(Size) -> Bool) -> Reading {
  var scan = Scan.new(reference)
  var mentions = without_chance_ones(@mentions(edit scan, is_own), scan.phrase.words)
  spells_an_invoice = mentions.any(
    mention => scan.has_letters(mention.start, mention.end)
      and mention.documents.any(position => is_own(position) and @is_invoice(position))
  )

  if spells_an_invoice { mentions.retain(mention => not scan.could_be_year(mention)) }
  Reading { mentions: mentions.map(mention => mention.documents), spells_an_invoice }
}

// A payer who writes one id with its letters would hardly leave them off another. So beside such an
// id, a number alone names nothing if it could be the year after a month's name.
fn Scan.could_be_year(self, mention: Mention) -> Bool {
  mention.end == mention.start + 1 and figures.ends_with_month_and_year(@texts[..mention.end])
}

// The words from `start` up to `end` read as the id of each of the documents.
type Mention { start: Size, end: Size, documents: List<Size> }

fn Ids.mentions(self, edit scan: Scan, is_own: fn(Size) -> Bool) -> List<Mention> {
  var found = List<Mention>(), at = 0
  while at < scan.texts.size {
    if @mention_at(scan, at, is_own) is some(mention) {
      at = mention.end
      scan.mark_figure_after(mention)
      found.push(mention)
    } else {
      at += 1
    }
  }

  found
}

// A reference that is being read. `continues_figure` marks the later words of each date or amount.
type Scan { phrase: Phrase, texts: List<Text>, continues_figure: List<Bool> }

fn Scan.new(reference: Str) -> Scan {
  phrase = words.with_gaps(reference)
  Scan {
    phrase,
    texts: phrase.words.map(word => word.text),
    continues_figure: figures.continuations(phrase.words),
  }
}

fn Scan.has_letters(self, start: Size, end: Size) -> Bool {
  not @texts[start..end].all(word => words.is_number(word))
}

// Counts the words of a date or an amount that a hyphen or a comma joins to an id with letters. The
// id's own digits keep it from being recognized otherwise, as in INV-2031-2027-01-07.
fn Scan.figure_joined_to(self, start: Size, end: Size) -> Size? {
  is_joined = @phrase.gap_before(end) is "-" | "," and @has_letters(start, end)
  if is_joined { figures.leading_size(@phrase.words[end..]) } else { none }
}

// A figure that is joined to an id only shows once the id's end is known. It's marked then, so that
// the rest of the scan takes no id from inside it, such as INV-2027 in INV-2031-2027-01-07.
fn Scan.mark_figure_after(edit self, mention: Mention) {
  size = @figure_joined_to(mention.start, mention.end) else return
  for at in mention.end + 1..mention.end + size { @continues_figure[at] = true }
}

// An id may have a whole date or amount in it, but can't begin or end inside one.
fn Scan.cuts_a_figure(self, start: Size, end: Size) -> Bool {
  @continues_figure[start] or @continues_figure.get(end) == true
}

// The reference has the id's words at `start`, and this says whether it has the id's gaps too.
fn Scan.has_as_written(self, id: Phrase, start: Size) -> Bool {
  @phrase.gap_before(start).ends_with(id.gap_before(0))
    and every at in 1..id.words.size { @phrase.gap_before(start + at) == id.gap_before(at) }
    and @phrase.gap_before(start + id.words.size).starts_with(id.tail)
}

// An id with the same words goes first, unless those also read as the payer's own document.
fn Ids.mention_at(self, scan: Scan, at: Size, is_own: fn(Size) -> Bool) -> Mention? {
  tried = [@longest_id(scan, at), @own_number(scan, at, is_own), @respaced_id(scan, at)]
  readings = tried.filter_map(reading => reading)
  first = try readings.first()
  own = readings.first_where(
    reading => reading.end == first.end and reading.documents.any(position => is_own(position))
  )
  own else first
}

// The reference has the same words as the ids of these documents, up to `end`.
type Candidate { end: Size, documents: [Size] }

// Finds the longest id whose words begin at `start`. Its gaps may differ, except in two cases:
// - It seems to end inside a figure, as INV-1001 does in INV-1001,07-01-2027.
// - A shorter id is there just as it's written, with a space after it. So "INV-1001 A/C" doesn't
//   name INV-1001A.
fn Ids.longest_id(self, scan: Scan, start: Size) -> Mention? {
  candidates = @candidates(scan, start)
  for at, Candidate { end, documents } in reverse candidates {
    must_be_as_written = scan.cuts_a_figure(start, end)
      or candidates[..at].any(shorter => @is_whole_before_space(shorter, scan, start))
    fitting = if must_be_as_written {
      documents.filter(position => scan.has_as_written(@id(position), start))
    } else {
      @with_same_commas(documents, scan, start, end)
    }

    if not fitting.is_empty() { return Mention { start, end, documents: fitting } }
  }

  none
}

// Returns the ids whose words begin at `start`, shortest first. None begins inside a figure, and
// one only seems to end inside a figure if a whole one is joined to its end.
fn Ids.candidates(self, scan: Scan, start: Size) -> List<Candidate> {
  if scan.continues_figure[start] { return [] }

  var found = List<Candidate>()
  for end in start + 1..min(start + @most_words, scan.texts.size) + 1 {
    documents = @by_words.get(scan.texts[start..end]) else continue
    if not scan.cuts_a_figure(start, end) or scan.figure_joined_to(start, end) is not none {
      found.push(Candidate { end, documents })
    }
  }

  found
}

// Says whether the reference has one of the ids just as it's written, with a space after it.
fn Ids.is_whole_before_space(self, candidate: Candidate, scan: Scan, start: Size) -> Bool {
  candidate.documents.any(position => {
    id = @id(position)
    scan.has_as_written(id, start)
      and scan.phrase.gap_before(candidate.end)[id.tail.size..].chars.first()?.is_space() == true
  })
}

fn Ids.is_invoice(self, position: Size) -> Bool { @as_written[position] is (:invoice, _) }

fn Ids.id(self, position: Size) -> Phrase {
  (_, id) = @as_written[position]
  words.with_gaps(id)
}

// Returns the documents whose ids have each comma that the reference has between these words.
fn Ids.with_same_commas(self, documents: [Size], scan: Scan, start: Size, end: Size) -> List<Size> {
  crossed = find_commas(scan.phrase.words[start..end])
  documents.filter(position => crossed.all(at => find_commas(@id(position).words).has(at)))
}

// Returns the size of the letters and digits before each comma between the words.
fn find_commas(text: [Word]) -> List<Int> {
  var found = List<Int>(), size = 0
  for word in text {
    if size > 0 and word.gap.has(',') { found.push(size) }
    size += word.text.size
  }

  found
}

// A number alone could be anything, so it only names one of the payer's own invoices.
fn Ids.own_number(self, scan: Scan, at: Size, is_own: fn(Size) -> Bool) -> Mention? {
  if scan.cuts_a_figure(at, at + 1) { return none }
  documents = (try @invoices_by_number.get(scan.texts[at])).filter(position => is_own(position))
  if documents.is_empty() { none } else { Mention { start: at, end: at + 1, documents } }
}

// Finds the longest id that has lost or gained gaps, as INV-2026-001 has in INV2026001. The digits
// of a date or an amount are never joined up.
fn Ids.respaced_id(self, scan: Scan, start: Size) -> Mention? {
  var longest: Mention? = none, spelling = ""
  for end in start + 1..scan.texts.size + 1 {
    spelling.add(scan.texts[end - 1])
    if spelling.size > @longest_spelling or scan.cuts_a_figure(start, end) { break }
    documents = @with_same_commas(@by_spelling.get(spelling) else continue, scan, start, end)
    if not documents.is_empty() { longest = Mention { start, end, documents } }
  }

  longest
}

// Leaves out an id that is only the start of a longer one, as in INV-100B, or that a code happens
// to have inside it, as GB29NWBK6016 has 29.
fn without_chance_ones(mentions: [Mention], text: [Word]) -> List<Mention> {
  var is_stray = List.filled(text.size, true)
  for mention in mentions {
    for at in mention.start..mention.end { is_stray[at] = false }
  }

  is_in_code = find_codes(text, is_stray)
  mentions.filter(mention => {
    Mention { start, end, .. } = mention
    has_suffix =
      text.get(end) is some(next) and is_stray[end] and next.gap == "" and not is_spelled(next)
    not has_suffix and (is_spelled(text[start]) or not (is_in_code[start] or is_in_code[end - 1]))
  })
}

// Says of each word whether it's run together with a number that is no part of an id.
fn find_codes(text: [Word], is_stray: [Bool]) -> List<Bool> {
  var is_in_code = List<Bool>(), has_stray_number = false
  for at, word in text {
    if is_stray[at] and words.is_number(word.text) { has_stray_number = true }
    if text.get(at + 1)?.gap != "" {
      is_in_code.grow_to(at + 1, has_stray_number)
      has_stray_number = false
    }
  }

  is_in_code
}

// Says whether this is a word of some language. Outside ASCII, one character may be.
fn is_spelled(word: Word) -> Bool {
  not words.is_number(word.text)
    and (word.text.size >= min_word_letters or not word.text.is_ascii())
}
