// Reads the rows of the journal's file.
import csv { Csv }
import time { Date }
import ./input
import ./records { Amount, Batch, Entry, Name, Posting, Source }

type Kind = payment | credit | fee

data Row {
  batch: Batch,
  receipt: Name,
  date: Date,
  customer: Name,
  invoice: Name,
  kind: Kind,
  credit: Text,
  amount: Amount,
}
  where (kind is :credit) != credit.is_empty(),
    "a credit has to name a credit note, and nothing else may"

Row is Csv { is_saved = true }

pub fn parse(text: Str) -> List<Posting> fails csv.ParseError | csv.RecordError {
  input.rows<Row>(text).map(row => row.posting())
}

fn Row.posting(self) -> Posting {
  source: Source = match @kind {
    :payment => :payment
    :credit => :credit(@credit)
    :fee => :fee
  }

  entry = Entry { receipt: @receipt, invoice: @invoice, source, amount: @amount }
  Posting { batch: @batch, date: @date, customer: @customer, entry }
}
