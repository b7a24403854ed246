// Works out which customer a bank's payer name stands for.
import ./words

type CompanyName { stem: Text, legal_forms: List<Text> }

table legal_form(word: Str) -> Str? {
  "ltd" or "limited"      => "ltd"
  "inc" or "incorporated" => "inc"
  "corp" or "corporation" => "corp"
  "co" or "company"       => "co"
  "llc" or "llp" or "plc" or "gmbh" or "ag" or "bv" or "nv" or "sa" or "sarl" or "pty" => word
  else                    => none
}

// Spacing and punctuation don't count, so "J. Smith & Co." has the stem "jsmith" and the form "co".
fn company_name(name: Str) -> CompanyName {
  var parts = words.split(name.replace(".", ""))
  parts.retain(word => word != "and")
  var forms = List<Text>()
  while parts.size > 1 and legal_form(parts[parts.size - 1]) is some(form) {
    forms.push(form)
    parts.truncate(parts.size - 1)
  }

  CompanyName { stem: parts.join(""), legal_forms: forms.reversed() }
}

// A gap that moves can hide a legal form, as in ACMELTD or ACME S A, but doesn't change this.
fn spelling(name: Str) -> Text { words.split(name).join("") }

type Customer { name: Text, legal_forms: List<Text> }

pub type Directory { by_stem: Map<Text, List<Customer>>, by_spelling: Map<Text, List<Text>> }

pub fn Directory.new(customers: [Text]) -> Directory {
  var directory = Directory { by_stem: Map(), by_spelling: Map() }
  for name in Set.of(customers) {
    CompanyName { stem, legal_forms } = company_name(name)
    if stem.is_empty() { continue }
    directory.by_stem.get_or_insert(stem, []).push(Customer { name, legal_forms })
    directory.by_spelling.get_or_insert(spelling(name), []).push(name)
  }

  directory
}

// Returns every customer that the payer could equally well be. Legal forms may be left off the end
// on either side, but Acme Ltd and Acme Inc are different companies.
pub fn Directory.customers_for(self, payer: Str) -> List<Text> {
  CompanyName { stem, legal_forms } = company_name(payer)
  namesakes: [Customer] = @by_stem.get(stem) else []
  same = namesakes.filter(customer => customer.legal_forms == legal_forms)
  if not same.is_empty() { return same.map(customer => customer.name) }

  var found = namesakes
    .filter(customer => begin_alike(customer.legal_forms, legal_forms))
    .map(customer => customer.name)
  if @by_spelling.get(spelling(payer)) is some(names) {
    for name in names { found.push_unique(name) }
  }

  found
}

fn begin_alike(a: [Text], b: [Text]) -> Bool { a.first_items(b.size) == b.first_items(a.size) }
