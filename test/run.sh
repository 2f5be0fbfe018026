#!/bin/sh
# Tests the output and exit codes of the built program, $PROGRAM. It runs in an empty folder.
set -eu

# Runs a command, saves what it prints in the files out and err, and checks its exit code.
expect_exit() {
  expected_code=$1
  shift
  code=0
  "$@" > out 2> err || code=$?
  if [ "$code" != "$expected_code" ]; then
    echo "$*: expected exit code $expected_code, but got $code: $(cat err)"
    exit 1
  fi
}

expect_text() {
  grep -qF -- "$2" "$1" || { echo "expected '$2' in $1, but got: $(cat "$1")"; exit 1; }
}

cp -R "$(dirname "$0")/../example" .

cat > expected <<'END'
module: radio
  +--rw cell* [id]
     +--rw id   uint16
     +--rw (duplex)?
     |  +--:(tdd-pattern)
     |     +--rw tdd-pattern?   string
     +--rw data
     |  +--rw power?         int8 (0..23) = 20
     |  +--rw sleep-after?   uint16
     +--rw beacon
     |  +--rw power?         int8 (-10..40) = 5
     |  +--rw sleep-after?   uint16
     +--ro state
     |  +--ro connected-devices?   uint32
     +--rw beams:antenna
        +--rw beam-count   uint8
END
expect_exit 0 "$PROGRAM" --features example/indoor-unit.features example/*.yang
diff expected out
expect_exit 0 "$PROGRAM" --features example/indoor-unit.features $(ls -r example/*.yang)
diff expected out

expect_exit 0 "$PROGRAM" --features example/indoor-unit.features example/*.yang --explain interval
expect_text out "beams:tracking isn't in the device's feature list"

cat > expected <<'END'
module: carrier
  +--rw gain?      int8 (-30..23) [dBm] = 10
  +--rw spacing?   enumeration (khz15, khz30) = khz30
  +--rw clock?     identityref (carrier:gnss, carrier:ptp)
END
expect_exit 0 "$PROGRAM" --types example/types/carrier.yang
diff expected out

expect_exit 1 "$PROGRAM" example/*.yang example/site/licence.yang
expect_text err 'this type conflicts with the deviation at example/indoor-unit.yang:9'

expect_exit 0 "$PROGRAM" example/*.yang example/site/licence.yang --prefer licence --explain data/power
expect_text out 'type int8 (0..20) (example/site/licence.yang:10)'
expect_text out 'the deviation at example/indoor-unit.yang:8 was set aside by --prefer'

expect_exit 4 "$PROGRAM" example/*.yang --explain /cell/gain
expect_text out 'no supplied module puts gain in /radio:cell'

expect_exit 1 "$PROGRAM" example/radio.yang
expect_text err "example/radio.yang:17: the module ran-common wasn't supplied"

expect_exit 2 "$PROGRAM" missing
expect_text err 'no such file or folder'

expect_exit 0 "$PROGRAM" --help
expect_text out usage

# The deepest nesting that's allowed has to fit on the stack, and one more level is refused.
repeat() { awk -v count="$1" -v text="$2" 'BEGIN { while (count-- > 0) print text }'; }
nested() {
  echo 'module deep { prefix d; feature f;'
  repeat "$1" 'container c {'
  echo "if-feature '$(repeat "$2" '(') f $(repeat "$2" ')')';"
  repeat "$(($1 + 1))" '}'
}

nested 998 999 > deep.yang
expect_exit 0 "$PROGRAM" --enable '*' deep.yang
test "$(wc -l < out)" -eq 999

nested 999 0 > deep.yang
expect_exit 1 "$PROGRAM" deep.yang
expect_text err 'deep.yang:1001: statements are nested too deeply'

nested 998 1000 > deep.yang
expect_exit 1 "$PROGRAM" deep.yang
expect_text err 'deep.yang:1000: this if-feature is nested too deeply'

# Typedefs can nest unions more deeply than statements can.
unions() {
  echo 'module deep { prefix d; leaf x { type t0; }'
  awk -v count="$1" 'BEGIN {
    for (i = 0; i < count; i++) print "typedef t" i " { type union { type t" i + 1 "; } }"
  }'
  echo "typedef t$1 { type int8; } }"
}

unions 999 > deep.yang
expect_exit 0 "$PROGRAM" --types deep.yang
expect_text out 'union (union (int8))'

unions 1000 > deep.yang
expect_exit 1 "$PROGRAM" --types deep.yang
expect_text err "deep.yang:1: this type's unions are nested too deeply"
