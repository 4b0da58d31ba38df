#!/bin/sh
# Tests the output and exit codes of the built program, $PROGRAM. It runs in an empty folder.
set -eu

# Runs a command, saves what it prints in the files out and err, and checks its exit code.
expect_exit() {
  expected_code=$1
  shift
  code=0
  "$@" > out 2> err || code=$?
  if [ "$code" != "$expected_code" ]; then
    echo "$*: expected exit code $expected_code, but got $code: $(cat err)"
    exit 1
  fi
}

expect_text() {
  grep -qF -- "$2" "$1" || { echo "expected '$2' in $1, but got: $(cat "$1")"; exit 1; }
}

# Writes a dossier in which a child inherited nothing, and $1 people each have a gift of $2 euros,
# with a rank of its own. The first of them can't pay.
write_dossier() {
  awk -v count="$1" -v value="$2" 'BEGIN {
    printf "{\"people\": [{\"name\": \"child\"}, {\"name\": \"p0\", \"can_pay\": 0}"
    for (i = 1; i < count; i++) printf ", {\"name\": \"p%d\"}", i
    printf "], \"rules\": {\"valuation_date\": \"2024-03-15\", \"heirs\": "
    printf "[{\"name\": \"child\", \"protected\": \"1/2\", \"inherits\": 1}], \"reduction_order\": ["
    for (i = 0; i < count; i++) printf "%s[\"g%d\"]", (i ? ", " : ""), i
    printf "]}, \"surfaced\": {\"gifts\": ["
    for (i = 0; i < count; i++) {
      printf "%s{\"id\": \"g%d\", \"to\": \"p%d\", ", (i ? ", " : ""), i, i
      printf "\"valuations\": [{\"date\": \"2024-03-15\", \"value\": %s}]}", value
    }
    print "]}}"
  }' > dossier.json
}

write_dossier 4 100
expect_exit 0 "$PROGRAM" --json dossier.json
expect_text out '"disposable": 200.00'

# These gifts add up to exactly the largest total that's allowed, and the next ones to more.
write_dossier 100000 10000000000
expect_exit 0 "$PROGRAM" dossier.json
expect_text out '499,990,000,000,000.00'
expect_text out 'Uncollectible: 10,000,000,000.00'

write_dossier 2 500000000000000.01
expect_exit 1 "$PROGRAM" dossier.json
expect_text err 'the amounts add up to more than'

# The largest total again. What's missing takes the surpluses of 100,000 heirs, and a third of
# their protected shares.
awk -v count=100000 'BEGIN {
  valued = "\"valuations\": [{\"date\": \"2024-03-15\", \"value\": "
  printf "{\"people\": [{\"name\": \"holder\", \"can_pay\": 0}, {\"name\": \"bank\"}"
  for (i = 0; i < count; i++) printf ", {\"name\": \"p%d\"}", i
  printf "], \"rules\": {\"valuation_date\": \"2024-03-15\", \"heirs\": ["
  for (i = 0; i < count; i++) {
    printf "%s{\"name\": \"p%d\", ", (i ? ", " : ""), i
    printf "\"protected\": \"3/%d\", \"inherits\": \"1/%d\"}", 4 * count, count
  }
  printf "]}, \"division\": {\"lots\": ["
  for (i = 0; i < count; i++) {
    printf "%s{\"id\": \"l%d\", \"held_by\": \"p%d\", %s5000000000}]}", (i ? ", " : ""), i, i, valued
  }
  printf "]}, \"surfaced\": {"
  printf "\"assets\": [{\"id\": \"gold\", \"held_by\": \"holder\", %s250000000000000}]}], ", valued
  print "\"debts\": [{\"id\": \"loan\", \"amount\": 250000000000000, \"owed_to\": \"bank\"}]}}"
}' > dossier.json
expect_exit 0 "$PROGRAM" dossier.json
payments=$(grep -c ' bank  *2,500,000,000.00$' out || true)
[ "$payments" = 100000 ] || { echo "expected every heir to pay the bank, but $payments do"; exit 1; }

# The largest total, with rapport. Every second heir of 100,000 had an advance, and owes half of it.
awk -v count=100000 'BEGIN {
  printf "{\"people\": ["
  for (i = 0; i < count; i++) printf "%s{\"name\": \"p%d\"}", (i ? ", " : ""), i
  printf "], \"rules\": {\"valuation_date\": \"2024-03-15\", \"rapport\": true, \"heirs\": ["
  for (i = 0; i < count; i++) {
    printf "%s{\"name\": \"p%d\", \"protected\": 0, \"inherits\": \"1/%d\"}", (i ? ", " : ""), i, count
  }
  printf "], \"reduction_order\": ["
  for (i = 0; i < count; i += 2) printf "%s[\"g%d\"]", (i ? ", " : ""), i
  printf "]}, \"surfaced\": {\"gifts\": ["
  for (i = 0; i < count; i += 2) {
    printf "%s{\"id\": \"g%d\", \"to\": \"p%d\", ", (i ? ", " : ""), i, i
    printf "\"valuations\": [{\"date\": \"2024-03-15\", \"value\": 20000000000}]}"
  }
  print "]}}"
}' > dossier.json
expect_exit 0 "$PROGRAM" dossier.json
payments=$(grep -c '^  p[0-9]*[02468]  *p[0-9]*[13579]  *10,000,000,000.00$' out || true)
[ "$payments" = 50000 ] || { echo "expected 50000 payments of rapport, but got $payments"; exit 1; }

# The same, but each advance was worth 1, and reaches that value only by the rapport date.
sed -e 's/"rapport": true/&, "rapport_date": "2026-12-01"/' \
  -e 's/"value": /&1}, {"date": "2026-11-02", &/g' dossier.json > risen.json
expect_exit 0 "$PROGRAM" risen.json
valued=$(grep -c '^  g[0-9]*  *2026-11-02  *20,000,000,000.00$' out || true)
[ "$valued" = 50000 ] || { echo "expected 50000 valuations for rapport, but got $valued"; exit 1; }

# Nobody pays more than the 1 that they received.
payments=$(grep -c '^  p[0-9]*[02468]  *p[0-9]*[13579]  *1.00$' out || true)
[ "$payments" = 50000 ] || { echo "expected 50000 payments of 1, but got $payments"; exit 1; }

sed 's/20000000000/&.01/' risen.json > dossier.json
expect_exit 1 "$PROGRAM" dossier.json
expect_text err 'the amounts add up to more than'

# The largest total, with 100,000 outside creditors. Bruno has paid half of them, and Anne can't pay
# the rest, so each one who was paid gives half to one who wasn't.
awk -v count=100000 'BEGIN {
  valued = "\"valuations\": [{\"date\": \"2024-03-15\", \"value\": 200000000000000}]"
  shares = "\"protected\": \"1/3\", \"inherits\": \"1/2\""
  printf "{\"people\": [{\"name\": \"Anne\", \"can_pay\": 0}, {\"name\": \"Bruno\"}"
  for (i = 0; i < count; i++) printf ", {\"name\": \"p%d\"}", i
  printf "], \"rules\": {\"valuation_date\": \"2024-03-15\", \"heirs\": ["
  printf "{\"name\": \"Anne\", %s}, {\"name\": \"Bruno\", %s}]}, ", shares, shares
  printf "\"division\": {\"lots\": [{\"id\": \"barn\", \"held_by\": \"Anne\", %s}, ", valued
  printf "{\"id\": \"flat\", \"held_by\": \"Bruno\", %s}]}, \"surfaced\": {\"debts\": [", valued
  for (i = 0; i < count; i++) {
    printf "%s{\"id\": \"d%d\", \"amount\": 4000000000, \"owed_to\": \"p%d\"}", (i ? ", " : ""), i, i
  }
  printf "]}, \"payments_made\": ["
  for (i = 0; i < count; i += 2) {
    printf "%s{\"from\": \"Bruno\", \"to\": \"p%d\", \"amount\": 4000000000}", (i ? ", " : ""), i
  }
  print "]}"
}' > dossier.json
expect_exit 0 "$PROGRAM" dossier.json
payments=$(grep -c '^  p[0-9]*[02468]  *p[0-9]*[13579]  *2,000,000,000.00$' out || true)
[ "$payments" = 50000 ] || { echo "expected 50000 creditors to share, but $payments do"; exit 1; }

expect_exit 2 "$PROGRAM" missing
expect_text err 'no such file or folder'

expect_exit 0 "$PROGRAM" --help
expect_text out usage
