// Works out which customer a bank's payer name stands for.
import ./records { ListedPayer }
import ./words

type CompanyName { stem: Text, legal_forms: List<Text> }

table legal_form(word: Str) -> Str? {
  "ltd" or "limited"      => "ltd"
  "inc" or "incorporated" => "inc"
  "corp" or "corporation" => "corp"
  "co" or "company"       => "co"
  "llc" or "llp" or "plc" or "gmbh" or "ag" or "bv" or "nv" or "sa" or "sarl" or "pty" => word
  else                    => none
}

// Spacing and punctuation don't count, so "J. Smith & Co." has the stem "jsmith" and the form "co".
fn company_name(name: Str) -> CompanyName {
  var parts = words.split(name.replace(".", ""))
  parts.retain(word => word != "and")
  var forms = List<Text>()
  while parts.size > 1 and legal_form(parts[parts.size - 1]) is some(form) {
    forms.push(form)
    parts.truncate(parts.size - 1)
  }

  CompanyName { stem: parts.join(""), legal_forms: forms.reversed() }
}

// A gap that moves can hide a legal form, as in ACMELTD or ACME S A, but doesn't change this.
fn spelling(name: Str) -> Text { words.split(name).join("") }

// `with_list` has the customers' own names too, and is none if no row adds to them.
pub type Directory { own_names: Index, with_list: Index? }

// The list is kept for good, so its rows for anyone but these customers are ignored.
pub fn Directory.new(customers: [Text], list: [ListedPayer] = []) -> Directory {
  known = Set.of(customers)
  var own_names = Index {}
  for customer in known { own_names.add(customer, customer) }

  rows = list.filter(row => known.has(row.customer))
  if rows.is_empty() { return Directory { own_names, with_list: none } }

  // Going by customer has a tie list its options as it would for the customers' own names.
  rows_of = rows.group_by(row => Text(row.customer))
  var with_list = own_names
  for customer in known {
    listed = rows_of.get(customer) else continue
    for row in Set.of(listed) { with_list.add(row.payer, customer) }
  }

  Directory { own_names, with_list }
}

// Returns every customer that the payer could equally well be.
pub fn Directory.customers_for(self, payer: Str) -> List<Text> {
  // A customer who was found twice would have each allocation tie with itself.
  claim result.all_distinct(customer => customer)

  with_list = @with_list else return @own_names.customers_for(payer).keys()
  with_list.customers_for(payer).keys()
}

// Returns the customers that the payer could be only because of the list.
pub fn Directory.only_listed_for(self, payer: Str) -> List<Text> {
  with_list = @with_list else return []
  with_list.customers_for(payer).difference(@own_names.customers_for(payer)).keys()
}

// `legal_forms` are those of the name that the customer is found by, which may not be their own.
type Customer { name: Text, legal_forms: List<Text> }

// Customers, by the names that they pay under.
type Index {
  by_stem: Map<Text, List<Customer>> = Map(),
  by_spelling: Map<Text, List<Text>> = Map(),
}

fn Index.add(edit self, payer: Str, customer: Str) {
  CompanyName { stem, legal_forms } = company_name(payer)
  if stem.is_empty() { return }
  @by_stem.get_or_insert(stem, []).push(Customer { name: customer, legal_forms })
  @by_spelling.get_or_insert(spelling(payer), []).push(customer)
}

// Legal forms may be left off the end on either side, but Acme Ltd and Acme Inc are different
// companies.
fn Index.customers_for(self, payer: Str) -> Set<Text> {
  CompanyName { stem, legal_forms } = company_name(payer)
  namesakes: [Customer] = @by_stem.get(stem) else []
  same = namesakes.filter(customer => customer.legal_forms == legal_forms)
  if not same.is_empty() { return Set.of(same.map(customer => customer.name)) }

  alike = namesakes.filter(customer => begin_alike(customer.legal_forms, legal_forms))
  var found = Set.of(alike.map(customer => customer.name))
  if @by_spelling.get(spelling(payer)) is some(names) { found.extend(names) }
  found
}

fn begin_alike(a: [Text], b: [Text]) -> Bool { a.first_items(b.size) == b.first_items(a.size) }
