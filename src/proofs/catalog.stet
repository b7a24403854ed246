// What the catalog's lists are claimed to hold. None of this is run.
part of catalog

spec fn lists_all(documents: [Frozen<Document>], books: Books) -> Bool {
  books.invoices.all(invoice => documents.any(one => one == invoice_document(invoice)))
    and books.credits.all(credit => documents.any(one => one == credit_document(credit)))
}

spec fn are_mentions(
  counts: [Int],
  document_count: Int,
  clues_by_receipt: Map<Text, Clues>,
) -> Bool {
  counts.size == document_count and every index in 0..document_count {
    counts[index] == clues_by_receipt.entry_list().sum(entry => entry.value.named.count_of(index))
  }
}

spec fn is_in(books: Books, document: Document) -> Bool {
  if document.kind is :invoice {
    books.invoices.any(one => one.id == document.id and one.customer == document.customer)
  } else {
    books.credits.any(one => one.id == document.id and one.customer == document.customer)
  }
}

spec fn is_listed(
  installments: Map<Text, List<Installment>>,
  documents: [Frozen<Document>],
  installment: Installment,
  clues: Clues,
) -> Bool {
  every index in clues.named {
    if documents.get(index) is some(document) and could_pay(clues, document) {
      installments.get(document.id) is some(of_one) and of_one.has(installment)
    }
  }
}

spec fn is_smallest_first(installments: [Installment]) -> Bool {
  every j in 0..installments.size {
    every i in 0..j { installments[i].amount <= installments[j].amount }
  }
}
