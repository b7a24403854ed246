// Works out which customer a bank's payer name stands for.
import ./words

type CompanyName { stem: Text, legal_form: Text? }

table legal_form(word: Str) -> Str? {
  "ltd" or "limited"      => "ltd"
  "inc" or "incorporated" => "inc"
  "corp" or "corporation" => "corp"
  "co" or "company"       => "co"
  "llc" or "llp" or "plc" or "gmbh" or "ag" or "bv" or "nv" or "sa" or "sarl" or "pty" => word
  else                    => none
}

// Spacing and punctuation don't count, so "J. Smith & Co." has the stem "jsmith" and the form "co".
fn company_name(name: Str) -> CompanyName {
  var parts = words.split(name.replace(".", ""))
  parts.retain(word => word != "and")
  var forms = List<Text>()
  while parts.size > 1 and legal_form(parts[parts.size - 1]) is some(form) {
    forms.push(form)
    parts.truncate(parts.size - 1)
  }

  CompanyName {
    stem: parts.join(""),
    legal_form: if forms.is_empty() { none } else { forms.join(" ") },
  }
}

type Customer { name: Text, legal_form: Text? }

pub type Directory { by_stem: Map<Text, List<Customer>> }

pub fn Directory.new(customers: [Text]) -> Directory {
  var by_stem = Map<Text, List<Customer>>()
  for name in Set.of(customers) {
    company = company_name(name)
    if company.stem.is_empty() { continue }
    by_stem.get_or_insert(company.stem, []).push(Customer { name, legal_form: company.legal_form })
  }

  Directory { by_stem }
}

// Returns every customer that the payer could equally well be. A legal form may be left off on
// either side, but Acme Ltd and Acme Inc are different companies.
pub fn Directory.customers_for(self, payer: Str) -> List<Text> {
  company = company_name(payer)
  namesakes = @by_stem.get(company.stem) else return []
  var found = namesakes.filter(customer => customer.legal_form == company.legal_form)
  if found.is_empty() {
    found = namesakes.filter(customer => customer.legal_form is none or company.legal_form is none)
  }

  found.map(customer => customer.name)
}
