// Writes a settlement for a person to read.
import unicode { Align, format_table }
import ./estate { Kind }
import ./intake { UsedValuation }
import ./money { Euros }
import ./reopening { Settlement }

pub fn render(settlement: Settlement) -> Text {
  [
    totals(settlement),
    gifts(settlement),
    rapport_valuations(settlement),
    rapport(settlement),
    balances(settlement),
    payments(settlement),
    shortfalls(settlement),
    unfunded_debts(settlement),
    older_valuations(settlement),
  ]
    .filter(text => not text.is_empty())
    .join("\n")
}

fn totals(settlement: Settlement) -> Text {
  section("The estate at {settlement.valuation_date}, in euros", [], 1, [
    ["Net estate", euros(settlement.net_estate)],
    ["Lifetime gifts", euros(settlement.lifetime_gifts)],
    ["Mass", euros(settlement.mass)],
    ["Protected", euros(settlement.protected)],
    ["Disposable", euros(settlement.disposable)],
  ])
}

fn gifts(settlement: Settlement) -> Text {
  header: List<Text> = ["Item", "Kind", "To", "Value", "Cut for debts", "Cut for shares"]
  section("Bequests and gifts, in the order of reduction", header, 3, settlement.gifts.map(gift => {
    [
      gift.id,
      kind_name(gift.kind),
      gift.to,
      euros(gift.value),
      euros(gift.cut_for_debts),
      euros(gift.cut_for_shares),
    ]
  }))
}

table kind_name(kind: Kind) -> Str {
  :bequest       => "bequest"
  :lifetime_gift => "gift"
}

fn rapport_valuations(settlement: Settlement) -> Text {
  date = settlement.rapport_date else return ""
  valuations = settlement.rapport_valuations else return ""
  valuation_table("Valued for rapport at {date}", valuations)
}

fn rapport(settlement: Settlement) -> Text {
  heirs = settlement.rapport else return ""
  header: List<Text> = ["Heir", "Brought back", "Gain", "Part", "Rapport"]
  section("Rapport (negative if owed by the heir)", header, 1, heirs.map(heir => {
    [
      heir.name,
      euros(heir.brought_back),
      euros(heir.gain),
      euros(heir.part),
      euros(heir.for_rapport),
    ]
  }))
}

fn balances(settlement: Settlement) -> Text {
  has_rapport = settlement.rapport is not none
  var header: List<Text> = ["Person", "Received", "Protected", "For debts", "For shares"]
  if has_rapport { header.push("For rapport") }
  header.append(["Already paid", "Balance"])
  section("Balances (negative if owed by the person)", header, 1, settlement.people.map(person => {
    var row: List<Text> = [
      person.name,
      euros(person.received),
      euros(person.protected_share),
      euros(person.for_debts),
      euros(person.for_shares),
    ]
    if has_rapport { row.push(euros(person.for_rapport)) }
    row.push(euros(person.paid_already))
    row.push(euros(person.for_debts + person.for_shares + person.for_rapport - person.paid_already))
    row
  }))
}

fn payments(settlement: Settlement) -> Text {
  if settlement.payments.is_empty() { return "No payments to propose.\n" }
  var rows: List<List<Text>> =
    settlement.payments.map(payment => [payment.from, payment.to, euros(payment.amount)])
  rows.push(["Total", "", euros(settlement.payments.sum(payment => payment.amount))])
  section("Payments", ["From", "To", "Amount"], 2, rows)
}

fn shortfalls(settlement: Settlement) -> Text {
  if settlement.uncollectible == 0 { return "Nothing is uncollectible.\n" }
  affected = settlement.people.filter(person => person.uncollectible > 0 or person.shortfall > 0)
  section(
    "Uncollectible: {euros(settlement.uncollectible)}",
    ["Person", "Can't pay", "Goes without"],
    1,
    affected.map(person => [person.name, euros(person.uncollectible), euros(person.shortfall)]),
  )
}

fn unfunded_debts(settlement: Settlement) -> Text {
  creditors = settlement.people.filter(person => person.unfunded_debt > 0)
  section(
    "Debts beyond the estate: {euros(settlement.unfunded_debts)}",
    ["Creditor", "Amount"],
    1,
    creditors.map(person => [person.name, euros(person.unfunded_debt)]),
  )
}

// An old figure is right for a sum of money and may be far off for a house, so it's pointed out.
fn older_valuations(settlement: Settlement) -> Text {
  older = settlement.valuations.filter(used => used.date < settlement.valuation_date)
  valuation_table("Valued before {settlement.valuation_date}", older)
}

fn valuation_table(title: Str, valuations: [UsedValuation]) -> Text {
  section(title, ["Item", "Date", "Value"], 2, valuations.map(used => [
    used.id,
    "{used.date}",
    euros(used.value),
  ]))
}

// A titled table whose first columns are words, and the rest amounts. It's empty if it has no rows.
fn section(title: Str, header: [Text], word_columns: Int, rows: [List<Text>]) -> Text {
  if rows.is_empty() { return "" }
  var lines = copy rows
  if not header.is_empty() { lines.insert(0, copy header) }
  alignments =
    List.filled_by(rows[0].size, i => if i < word_columns { Align.left } else { Align.right })
  var text = "{title}\n"
  for line in format_table(lines, alignments).lines() { text.add("  {line}\n") }
  text
}

fn euros(amount: Euros) -> Text { amount.text().with_commas() }
