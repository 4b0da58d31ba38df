// These tests run the real main on a simulated machine.
import server/scenarios { CommandResult, run_command }

const martin: [u8] = embed "../examples/martin.json"
const martin_report: [u8] = embed "../examples/martin.txt"
const rapport: [u8] = embed "../examples/rapport.json"
const rapport_report: [u8] = embed "../examples/rapport.txt"
const rapport_date: [u8] = embed "../examples/rapport_date.json"
const rapport_date_report: [u8] = embed "../examples/rapport_date.txt"

fn text_of(bytes: [u8]) -> Text { bytes.utf8() else panic("the examples are UTF-8") }

fn with_tool(scene: fn()) {
  scenarios.run(main, autostart: false, files: [("martin.json", text_of(martin))], scene)
}

test "prints the example's report, from a file or from standard input" with scenarios {
  with_tool(() => {
    expected = CommandResult { stdout: text_of(martin_report) }
    expect run_command("martin.json") == expected
    expect run_command("", input: text_of(martin)) == expected
    expect run_command("-", input: text_of(martin)) == expected
  })
}

test "prints the whole settlement as JSON" with scenarios {
  with_tool(() => {
    printed = run_command("--json martin.json").stdout
    expect json.decode_strict<reopening.Settlement>(printed)
      == reopening.reopen(dossier.read(martin))
  })
}

test "the report explains the rapport" with scenarios {
  with_tool(() => {
    expect run_command("", input: text_of(rapport))
      == CommandResult { stdout: text_of(rapport_report) }
  })
}

test "rapport that's off or left out shows only as zeros in the statements" with scenarios {
  with_tool(() => {
    for rule in [`"rapport": false,`, ""] {
      input = text_of(rapport).replace(`"rapport": true,`, rule)
      printed = run_command("", input: input).stdout
      expect printed.contains("No payments to propose.")
      expect not printed.lower_ascii().contains("rapport")

      encoded = run_command("--json", input: input).stdout
      expect encoded.count(`"brought_back": 0.00`) == 2
        and encoded.count(`"for_rapport": 0.00`) == 2
      expect not encoded.contains(`"rapport"`)
    }
  })
}

test "rapport has to be true or false" with scenarios {
  with_tool(() => {
    refused = run_command("", input: text_of(rapport).replace("true", `"yes"`))
    expect refused.exit_code == 1 and refused.stdout.is_empty()
    expect refused.stderr.contains("rules.rapport")
  })
}

test "an amount with three digits after the point is refused by name" with scenarios {
  with_tool(() => {
    advance = "surfaced.gifts[0].valuations[0].value"
    for (before, after, field) in [
      ("180000", "180.000", advance),
      ("180000", `"180.000"`, advance),
      ("180000", "180.500", advance),
      (`{"name": "Bruno"}`, `{"name": "Bruno", "can_pay": 1.000}`, "people[1].can_pay"),
      (
        `"surfaced": {`,
        `"surfaced": {"debts": [{"id": "loan", "amount": 1.000, "owed_to": "Anne"}],`,
        "surfaced.debts[0].amount",
      ),
      (
        `"surfaced"`,
        `"payments_made": [{"from": "Bruno", "to": "Anne", "amount": 1.000}], "surfaced"`,
        "payments_made[0].amount",
      ),
    ] {
      refused = run_command("", input: text_of(rapport).replace(before, after))
      expect refused.exit_code == 1 and refused.stdout.is_empty()
      expect refused.stderr.contains("\"{field}\": must have at most 2 digits after the point")
    }
  })
}

test "an amount may have up to two digits after the point, or an exponent" with scenarios {
  with_tool(() => {
    for (written, paid) in [
      ("180000", "90000.00"),
      (`"180000.00"`, "90000.00"),
      ("1.8e5", "90000.00"),
      ("1.80000E+5", "90000.00"),
      ("180.5", "90.25"),
    ] {
      printed = run_command("--json", input: text_of(rapport).replace("180000", written)).stdout
      payments = json.decode_strict<reopening.Settlement>(printed).payments
      expect payments.map(each => "{each.from} {each.to} {each.amount}") == ["Bruno Anne {paid}"]
    }
  })
}

test "the report shows the valuations used for rapport" with scenarios {
  with_tool(() => {
    expect run_command("", input: text_of(rapport_date))
      == CommandResult { stdout: text_of(rapport_date_report) }

    encoded = run_command("--json", input: text_of(rapport_date)).stdout.words().list().join("")
    expect encoded.contains(`"rapport_date":"2026-12-01"`)
    expect encoded.contains(
      `"rapport_valuations":[{"id":"studio","date":"2026-11-02","value":260000.00}]`
    )
  })
}

test "without a rapport date, a later valuation shows nowhere" with scenarios {
  with_tool(() => {
    input = text_of(rapport_date).replace(`"rapport_date": "2026-12-01",`, "")
    expect run_command("", input: input) == CommandResult { stdout: text_of(rapport_report) }

    encoded = run_command("--json", input: input)
    expect encoded == run_command("--json", input: text_of(rapport))
    expect not encoded.stdout.contains("rapport_date")
    expect not encoded.stdout.contains("rapport_valuations")
  })
}

test "a dossier whose rapport date can't be used is refused, with the reason" with scenarios {
  with_tool(() => {
    for (before, after, reason) in [
      ("2026-12-01", "2024-03-14", "2024-03-14, is before the valuation_date"),
      ("true", "false", "rapport isn't on"),
      (`"rapport": true,`, "", "rapport isn't on"),
      (
        `260000}`,
        `260000}, {"date": "2026-11-02", "value": 270000}`,
        `"studio" has two different values on 2026-11-02`,
      ),
    ] {
      refused = run_command("", input: text_of(rapport_date).replace(before, after))
      expect refused.exit_code == 1 and refused.stdout.is_empty()
      expect refused.stderr.contains(reason)
    }
  })
}

test "shows what can't be collected apart from debts beyond the estate" with scenarios {
  with_tool(() => {
    printed = run_command("", input: text_of(martin).replace("70000", "500000")).stdout
    expect printed.contains("""
      Uncollectible: 90,000.00
        Person  Can't pay  Goes without
        Anne         0.00     67,500.00
        Bruno        0.00     22,500.00
        Denis   90,000.00          0.00

      Debts beyond the estate: 160,000.00
        Creditor      Amount
        Banque    160,000.00
      """)
  })
}

test "a name can't put control characters on the terminal" with scenarios {
  with_tool(() => {
    printed = run_command("", input: text_of(martin).replace("Denis", `\u001b[2J`))
    expect printed.exit_code == 0 and not printed.stdout.has(27)
    refused = run_command("", input: text_of(martin).replace(`"to": "Denis"`, `"to": "\u001b[2J"`))
    expect refused.exit_code == 1 and not refused.stderr.has(27)
  })
}

test "each failure has its exit code, and prints no settlement" with scenarios {
  with_tool(() => {
    expect run_command("", input: text_of(martin).replace(`["studio"], `, "")) == CommandResult {
      exit_code: 1,
      stderr: "estate: \"studio\" is missing from the reduction order\n",
    }

    expect run_command("", input: text_of(martin).replace("70000", "-5")) == CommandResult {
      exit_code: 1,
      stderr: "estate: line 47: \"surfaced.debts[0].amount\": can't be negative\n",
    }

    expect run_command("x")
      == CommandResult { exit_code: 2, stderr: "estate: \"x\": no such file or folder\n" }
    expect run_command("--help").stdout.contains("usage")
  })
}

const two_lots = `
  {
    "people": [
      {"name": "Anne"}, {"name": "Bruno"}, {"name": "Claire"}, {"name": "Denis"}, {"name": "Banque"}
    ],
    "rules": {
      "valuation_date": "2024-01-01",
      "heirs": [
        {"name": "Anne", "protected": "1/3", "inherits": "1/2"},
        {"name": "Bruno", "protected": "1/3", "inherits": "1/2"}
      ],
      "reduction_order": [["codicil"]]
    },
    "division": {
      "lots": [
        {"id": "barn", "held_by": "Anne", "valuations": [{"date": "2024-01-01", "value": 150}]},
        {"id": "flat", "held_by": "Bruno", "valuations": [{"date": "2024-01-01", "value": 150}]}
      ]
    },
    "surfaced": {"debts": []}
  }
  `

// Adds 300 for Claire to one of that dossier's lists, with any further `fields`.
fn with_codicil(fields: Str, section: Str = "surfaced", list: Str = "bequests") -> Text {
  codicil = `"id": "codicil", "to": "Claire", "valuations": [{"date": "2024-01-01", "value": 300}]`
  opening = "\"{section}\": \{"
  two_lots.replace(opening, "{opening}\"{list}\": [\{{fields}{codicil}}], ")
}

test "a legacy that's still to be paid is refused" with scenarios {
  with_tool(() => {
    for fields in ["", `"delivered": false, `] {
      expect run_command("", input: with_codicil(fields)) == CommandResult {
        exit_code: 1,
        stderr: "estate: the bequest \"codicil\" isn't marked as delivered, and a legacy still to be "
          + "paid can't be settled here. If the legatee already holds it, mark it \"delivered\": true\n",
      }
    }
  })
}

test "a legacy that's held is cut alike, whether or not it surfaced" with scenarios {
  with_tool(() => {
    for input in [with_codicil(`"delivered": true, `), with_codicil("", "division")] {
      printed = run_command("--json", input: input).stdout
      expect json.decode_strict<reopening.Settlement>(printed).payments == [
        reopening.Payment { from: "Claire", to: "Anne", amount: 50 },
        reopening.Payment { from: "Claire", to: "Bruno", amount: 50 },
      ]
    }
  })
}

test "only a bequest that surfaced may say whether it's delivered" with scenarios {
  with_tool(() => {
    for (section, list) in [
      ("division", "bequests"),
      ("division", "gifts"),
      ("surfaced", "gifts"),
    ] {
      for value in ["true", "false", "null"] {
        refused = run_command("", input: with_codicil("\"delivered\": {value}, ", section, list))
        expect refused.exit_code == 1 and refused.stderr.contains("{section}.{list}[0]")
      }
    }
  })
}
