#!/bin/sh
# Expands a model of over 200,000 nodes, with 2,000 each of uses, refines, augments and deviations.
set -eu

# Prints the text once for each number from 1 to $1, with the number in place of every @.
repeat() {
  awk -v count="$1" -v text="$2" \
    'BEGIN { for (i = 1; i <= count; i++) { line = text; gsub(/@/, i, line); print line } }'
}

cat > library.yang <<END
module library { prefix l; feature f;
  grouping g { $(repeat 100 'leaf x@ { if-feature f; type int8; default 1; }') }
}
END
cat > base.yang <<END
module base { prefix b; import library { prefix l; }
  $(repeat 2000 'container c@ { uses l:g { refine x5 { default 2; } } }')
}
END
cat > device.yang <<END
module device { prefix d; import base { prefix b; }
  $(repeat 2000 'augment /b:c@ { leaf y { type string; } }')
  $(repeat 2000 'deviation /b:c@/b:x7 { deviate not-supported; }')
}
END

"$PROGRAM" --enable '*' ./*.yang > out
test "$(wc -l < out)" -eq 202001
test "$(grep -c ' = 2$' out)" -eq 2000

"$PROGRAM" --enable '*' --explain x7 ./*.yang > out
test "$(grep -c ' is absent$' out)" -eq 2000

"$PROGRAM" --enable '*' --import-only library --import-only device ./*.yang > out
test "$(wc -l < out)" -eq 202001
test "$(grep -c ' x7? ' out)" -eq 2000

"$PROGRAM" --enable '*' --import-only base --explain y ./*.yang > out
test "$(grep -c ' belongs to base, which is only imported$' out)" -eq 2000

# A site and a vendor disagree about 20,000 fields, and 20,000 more deviations give way on one of them.
deviations() {
  echo "module $1 { prefix $1; import base { prefix b; }"
  for leaf in 10 11 12 13 14 15 16 17 18 19; do
    repeat 2000 "deviation /b:c@/b:x$leaf { deviate replace { default $2; } }"
  done
  repeat "$3" 'deviation /b:c1/b:x10 { deviate add { units u@; } }'
  echo '}'
}

mkdir limits
deviations site 17 0 > limits/site.yang
deviations vendor 23 20000 > limits/vendor.yang

"$PROGRAM" --enable '*' --prefer site ./*.yang limits/*.yang > out 2> err
test "$(grep -c ' --prefer drops this units of /base:c1/x10$' err)" -eq 20000
test "$(wc -l < err)" -eq 20000
test "$(wc -l < out)" -eq 202001
test "$(grep -c ' = 17$' out)" -eq 20000

"$PROGRAM" --enable '*' --prefer site --explain x10 ./*.yang limits/*.yang > out 2> err
test "$(grep -c ' was set aside by --prefer$' out)" -eq 22000

# Another module agrees with the site about all 20,000.
deviations twin 17 0 > limits/twin.yang
"$PROGRAM" --enable '*' ./*.yang limits/site.yang limits/twin.yang > out
test "$(grep -c ' = 17$' out)" -eq 20000

# Each of 2,000 mandatory choices has 100 fields, which all need the same feature.
cat > choices.yang <<END
module choices { prefix c; import library { prefix l; }
  $(repeat 2000 'container c@ { choice pick { mandatory true; case only { uses l:g; } } }')
}
END

"$PROGRAM" library.yang choices.yang > out 2> err
test "$(grep -c ' is mandatory, but none of its fields is present$' err)" -eq 2000

"$PROGRAM" --enable '*' library.yang choices.yang > out 2> err
test ! -s err

# Each of 200,000 fields goes through two typedefs, and 2,000 of them are narrowed past their default.
cat > kinds.yang <<END
module kinds { prefix k; feature f;
  typedef wide { type int16 { range "0..9999"; } units dB; default 5000; }
  typedef level { type wide { range "1..max"; } }
  typedef mode { type enumeration { enum on; $(repeat 20 'enum v@ { if-feature f; }') } }
  grouping g { $(repeat 50 'leaf x@ { type level; } leaf y@ { type union { type level; type mode; } }') }
  $(repeat 2000 'container c@ { uses g; } deviation /c@/x7 { deviate replace { type level { range min..@; } } }')
}
END

"$PROGRAM" --types kinds.yang > out 2> err
test "$(grep -c ' int16 (1..9999) \[dB\] = 5000$' out)" -eq 98000
test "$(grep -c ' union (int16 (1..9999), enumeration (on))$' out)" -eq 100000
test "$(grep -c "/x7 doesn't accept its default 5000$" err)" -eq 2000

"$PROGRAM" --types --explain y7 kinds.yang > out 2> err
test "$(grep -c '^  without ' out)" -eq 40000

# Chains of typedefs and of bases may be of any length.
awk 'BEGIN {
  print "module chains { prefix c; typedef t0 { type int8 { range 1..9; } } identity i0;"
  for (i = 1; i <= 100000; i++) {
    print "typedef t" i " { type t" i - 1 " { range min..max; } } identity i" i " { base i" i - 1 "; }"
  }
  print "leaf x { type t100000; } leaf y { type identityref { base i0; } } }"
}' > chains.yang

"$PROGRAM" --types chains.yang > out
grep -q ' int8 (1..9)$' out
test "$(tr ' ' '\n' < out | grep -c 'chains:i')" -eq 100000
