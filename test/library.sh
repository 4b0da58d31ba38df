#!/bin/sh
# Adds this project to a new one, as a user would, and calls it from there. It runs in an empty
# folder.
set -eu

project=$(cd "$(dirname "$0")/.." && pwd)
stet new caller tool empty
cd caller
stet add "$project" notary/estate

cat > src/main.stet <<'END'
import notary/estate

fn main() {}

const source = `
  {
    "people": [{"name": "Child"}, {"name": "Friend"}],
    "rules": {
      "valuation_date": "2024-01-01",
      "heirs": [{"name": "Child", "protected": "1/2", "inherits": 1}],
      "reduction_order": [["boat"]]
    },
    "surfaced": {
      "gifts": [{"id": "boat", "to": "Friend", "valuations": [{"date": "2024-01-01", "value": 100}]}]
    }
  }
  `

test "a caller can read a dossier, add to it and reopen it" {
  var dossier = estate.read(source)
  expect estate.reopen(dossier).payments
    == [estate.Payment { from: "Friend", to: "Child", amount: 50 }]

  dossier.payments_made.push(estate.PaymentMade { from: "Friend", to: "Child", amount: 50 })
  expect estate.reopen(dossier).payments.is_empty()

  dossier.rules.reduction_order.insert(0, ["codicil"])
  dossier.surfaced.bequests.push(estate.SurfacedBequest {
    id: "codicil",
    to: "Friend",
    valuations: dossier.surfaced.gifts[0].valuations,
  })
  expect estate.reopen(dossier) fails estate.Problem.not_delivered("codicil")

  dossier.surfaced.bequests[0].delivered = true
  expect estate.reopen(dossier).payments
    == [estate.Payment { from: "Friend", to: "Child", amount: 50 }]

  dossier.people.push(estate.Party { name: "Child" })
  expect estate.reopen(dossier) fails estate.Problem.repeated_person(_)
}
END

stet test src/main.stet
