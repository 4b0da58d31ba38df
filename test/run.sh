#!/bin/sh
# Tests the output and exit codes of the built program, $PROGRAM. It runs in an empty folder.
set -eu

# Runs a command, saves what it prints in the files out and err, and checks its exit code.
expect_exit() {
  expected_code=$1
  shift
  code=0
  "$@" > out 2> err || code=$?
  if [ "$code" != "$expected_code" ]; then
    echo "$*: expected exit code $expected_code, but got $code: $(cat err)"
    exit 1
  fi
}

expect_text() {
  grep -qF -- "$2" "$1" || { echo "expected '$2' in $1, but got: $(cat "$1")"; exit 1; }
}

# Checks that $1 lines of the output match the pattern $2.
expect_lines() {
  found=$(grep -c -- "$2" out || true)
  [ "$found" = "$1" ] || { echo "expected $1 lines like '$2', but got $found"; exit 1; }
}

# Prints the items of a JSON list: the text $2, with each number below $1 in place of its @ signs.
# The numbers start from 0, and go up by $3 if it's given.
items() {
  awk -v count="$1" -v item="$2" -v step="${3:-1}" 'BEGIN {
    last = split(item, pieces, "@")
    for (i = 0; i < count; i += step) {
      printf "%s%s", (i ? ", " : ""), pieces[1]
      for (at = 2; at <= last; at++) printf "%d%s", i, pieces[at]
    }
  }'
}

even_items() { items "$1" "$2" 2; }

# Prints $1 people, who are called p0, p1 and so on.
people() { items "$1" '{"name": "p@"}'; }

# Each of these prints one item of a dossier.
heir() { printf '{"name": "%s", "protected": "%s", "inherits": "%s"}' "$@"; }
asset() { printf '{"id": "%s", "held_by": "%s", %s}' "$1" "$2" "$(worth "$3")"; }
gift() { printf '{"id": "%s", "to": "%s", %s}' "$1" "$2" "$(worth "$3")"; }
debt() { printf '{"id": "%s", "owed_to": "%s", "amount": %s}' "$@"; }
payment() { printf '{"from": "%s", "to": "%s", "amount": %s}' "$@"; }

worth() { printf '"valuations": [{"date": "2024-03-15", "value": %s}]' "$1"; }

# Writes a dossier in which a child inherited nothing, and $1 people each have a gift of $2 euros,
# with a rank of its own. The first of them can't pay.
write_gifts() {
  sed 's/"name": "p0"/&, "can_pay": 0/' > dossier.json <<END
{
  "people": [{"name": "child"}, $(people "$1")],
  "rules": {
    "valuation_date": "2024-03-15",
    "heirs": [{"name": "child", "protected": "1/2", "inherits": 1}],
    "reduction_order": [$(items "$1" '["g@"]')]
  },
  "surfaced": {"gifts": [$(items "$1" "$(gift g@ p@ "$2")")]}
}
END
}

write_gifts 4 100
expect_exit 0 "$PROGRAM" --json dossier.json
expect_text out '"disposable": 200.00'

# These gifts add up to exactly the largest total that's allowed, and the next ones to more.
write_gifts 100000 10000000000
expect_exit 0 "$PROGRAM" dossier.json
expect_text out '499,990,000,000,000.00'
expect_text out 'Uncollectible: 10,000,000,000.00'

write_gifts 2 500000000000000.01
expect_exit 1 "$PROGRAM" dossier.json
expect_text err 'the amounts add up to more than'

# The largest total again. What's missing takes the surpluses of 100,000 heirs, and a third of
# their protected shares, so every heir pays the bank.
cat > dossier.json <<END
{
  "people": [{"name": "holder", "can_pay": 0}, {"name": "bank"}, $(people 100000)],
  "rules": {
    "valuation_date": "2024-03-15",
    "heirs": [$(items 100000 "$(heir p@ 3/400000 1/100000)")]
  },
  "division": {"lots": [$(items 100000 "$(asset l@ p@ 5000000000)")]},
  "surfaced": {
    "assets": [$(asset gold holder 250000000000000)],
    "debts": [$(debt loan bank 250000000000000)]
  }
}
END
expect_exit 0 "$PROGRAM" dossier.json
expect_lines 100000 ' bank  *2,500,000,000.00$'

# The largest total, with rapport. Every second heir of 100,000 had an advance, and owes half of it.
cat > dossier.json <<END
{
  "people": [$(people 100000)],
  "rules": {
    "valuation_date": "2024-03-15",
    "rapport": true,
    "heirs": [$(items 100000 '{"name": "p@", "protected": 0, "inherits": "1/100000"}')],
    "reduction_order": [$(even_items 100000 '["g@"]')]
  },
  "surfaced": {"gifts": [$(even_items 100000 "$(gift g@ p@ 20000000000)")]}
}
END
even_pays_odd='^  p[0-9]*[02468]  *p[0-9]*[13579]'
expect_exit 0 "$PROGRAM" dossier.json
expect_lines 50000 "$even_pays_odd  *10,000,000,000.00\$"

# The same, but each advance was worth 1, and reaches that value only by the rapport date.
sed -e 's/"rapport": true/&, "rapport_date": "2026-12-01"/' \
  -e 's/"value": /&1}, {"date": "2026-11-02", &/g' dossier.json > risen.json
expect_exit 0 "$PROGRAM" risen.json
expect_lines 50000 '^  g[0-9]*  *2026-11-02  *20,000,000,000.00$'

# Nobody pays more than the 1 that they received.
expect_lines 50000 "$even_pays_odd  *1.00\$"

sed 's/20000000000/&.01/' risen.json > dossier.json
expect_exit 1 "$PROGRAM" dossier.json
expect_text err 'the amounts add up to more than'

# The largest total, with 100,000 outside creditors. Bruno has paid half of them, and Anne can't pay
# the rest, so each one who was paid gives half to one who wasn't.
cat > dossier.json <<END
{
  "people": [{"name": "Anne", "can_pay": 0}, {"name": "Bruno"}, $(people 100000)],
  "rules": {
    "valuation_date": "2024-03-15",
    "heirs": [$(heir Anne 1/3 1/2), $(heir Bruno 1/3 1/2)]
  },
  "division": {"lots": [$(asset barn Anne 200000000000000), $(asset flat Bruno 200000000000000)]},
  "surfaced": {"debts": [$(items 100000 "$(debt d@ p@ 4000000000)")]},
  "payments_made": [$(even_items 100000 "$(payment Bruno p@ 4000000000)")]
}
END
expect_exit 0 "$PROGRAM" dossier.json
expect_lines 50000 "$even_pays_odd  *2,000,000,000.00\$"

expect_exit 2 "$PROGRAM" missing
expect_text err 'no such file or folder'

expect_exit 0 "$PROGRAM" --help
expect_text out usage
