#!/bin/sh
# Tests the output and exit codes of the built program, $PROGRAM. It runs in an empty folder.
set -eu
examples=$(dirname "$0")/../examples

# Runs a command, saves what it prints in the files out and err, and checks its exit code.
expect_exit() {
  expected_code=$1
  shift
  code=0
  "$@" > out 2> err || code=$?
  if [ "$code" != "$expected_code" ]; then
    echo "$*: expected exit code $expected_code, but got $code: $(cat err)"
    exit 1
  fi
}

expect_text() {
  grep -qF -- "$2" "$1" || { echo "expected '$2' in $1, but got: $(cat "$1")"; exit 1; }
}

expect_exit 1 "$PROGRAM" "$examples/cards.csv" --phrases "$examples/phrases.csv" --out records.json
diff "$examples/report.txt" out
expect_text records.json '"text":"by descent to her son"'

# The example in README.md.
expect_exit 0 "$PROGRAM" "$examples/box.csv" --phrases "$examples/phrases.csv" \
  --museum "Eastwick Museum" --out records.json
diff - out <<'END'
1925.3
  gap: nothing links the first recorded owner to the making
    provenance: "Mary Hale, by 1822"
  gap: it came from someone other than the last recorded owner
    provenance: "by descent to her son"
    provenance: "gift of John Orr, 1925"

1 card, 6 events, 2 gaps, 0 impossible sequences, 0 unparsed phrases
END
expect_text records.json '"range":{"earliest":"1815-01-01","latest":"1822-12-31"}'
expect_text records.json '"is_supplied":true'

expect_exit 2 "$PROGRAM" missing --phrases "$examples/phrases.csv" --out records.json
expect_text err 'no such file or folder'

printf 'id,maker,provenance\n1,D\374rer,\n' > latin1.csv
expect_exit 2 "$PROGRAM" latin1.csv --phrases "$examples/phrases.csv" --out records.json
expect_text err 'UTF-8'

expect_exit 0 "$PROGRAM" --help
expect_text out usage
