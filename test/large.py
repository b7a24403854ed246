#!/usr/bin/env python3
"""Runs the built program on 100,000 invoices and receipts, checks the printed accounts, and posts them."""
import csv
import datetime
import os
import random
import subprocess

rng = random.Random(1)
start = datetime.date(2026, 1, 1)
invoices, receipts, credits, named = [], [], [], {}


def money(cents):
    return f"{cents // 100}.{cents % 100:02}"


# One customer is far too large for every combination to be tried.
for customer, count in enumerate([2000] + [20] * 4900):
    credit = rng.randint(100, 9999)
    credits.append(f"CN-{customer},Shop {customer},{start},{money(credit)}")
    short_by_credit = []
    for _ in range(count):
        number = len(invoices)
        amount = rng.randint(5000, 500000)
        issued = start + datetime.timedelta(rng.randint(0, 300))
        due = issued + datetime.timedelta(30)
        invoices.append(f"INV-{number},Shop {customer},{issued},{due},{money(amount)}")

        paid = rng.choice([amount, amount, amount, amount - 300, amount // 2])
        reference = f"inv {number}" if rng.random() < 0.6 else ""
        date = issued + datetime.timedelta(rng.randint(10, 50))
        receipts.append(f"R-{number},SHOP {customer},{reference},{date},{money(paid)}")
        if reference and paid != amount // 2:
            named[f"INV-{number}"] = [amount, paid, 0, amount - paid, 0]
            if amount - paid == credit:
                short_by_credit.append((date, f"INV-{number}", [amount, paid, credit, 0, 0]))

    # The earliest receipt that the credit note explains uses it in place of a fee.
    if short_by_credit:
        _, id, expected = min(short_by_credit)
        named[id] = expected


def run(*options):
    for name, header, rows in [
        ("invoices", "id,customer,issued,due,amount", invoices),
        ("receipts", "id,payer,reference,date,amount", receipts),
        ("credits", "id,customer,issued,amount", credits),
    ]:
        rng.shuffle(rows)
        with open(name, "w") as file:
            file.write("\n".join([header] + rows))
    command = [os.environ["PROGRAM"], "invoices", "receipts", "--credits=credits", "--fee-allowance=5"]
    return subprocess.run([*command, *options], check=True, capture_output=True, text=True).stdout


def read_accounts(table, columns, count):
    """Returns each row's amounts in cents, and checks that the rows and the columns add up."""
    rows = {}
    for line in table.splitlines()[1:]:
        cells = line.split()
        amounts = [int(cell.replace(",", "").replace(".", "")) for cell in cells[-columns:]]
        assert amounts[0] == sum(amounts[1:]) and min(amounts) >= 0, line
        rows[cells[0]] = amounts
    totals = rows.pop("total")
    assert len(rows) == count and totals == [sum(column) for column in zip(*rows.values())]
    return rows, totals


report = run()
open("journal", "w").close()
assert run("--journal=journal", "--post") == report, "the order of the records changed the report"

tables = report.split("\n\n")[-3:]
by_invoice, (_, paid, credited, _, _) = read_accounts(tables[0], 5, len(invoices))
_, (_, applied, _) = read_accounts(tables[1], 3, len(receipts))
_, (_, used, _) = read_accounts(tables[2], 3, len(credits))
assert paid == applied and credited == used
for id, expected in named.items():
    assert by_invoice[id] == expected, id

# The journal has just what the report applied, and the next run starts from it.
with open("journal") as file:
    rows = list(csv.DictReader(file))
for kind, total in [("payment", paid), ("credit", credited)]:
    assert sum(int(row["amount"].replace(".", "")) for row in rows if row["kind"] == kind) == total
assert f"\nPOSTED ({len({row['receipt'] for row in rows})})\n" in run("--journal=journal")

# Every customer pays under another name, and the list makes up for that.
receipts = [row.replace(",SHOP ", ",BOSS ") for row in receipts]
with open("payers", "w") as file:
    file.write("payer,customer\n" + "".join(f"Boss {at},Shop {at}\n" for at in range(100_000)))
expected = report.replace("SHOP ", "BOSS ").replace("is the customer", "is listed for the customer")
assert run("--payers=payers") == expected, "listed payers were matched differently"
