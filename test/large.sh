#!/bin/sh
# Expands a model of over 200,000 nodes, with 2,000 each of uses, refines, augments and deviations.
set -eu

# Prints the text once for each number from 1 to $1, with the number in place of every @.
repeat() {
  awk -v count="$1" -v text="$2" \
    'BEGIN { for (i = 1; i <= count; i++) { line = text; gsub(/@/, i, line); print line } }'
}

cat > library.yang <<END
module library { prefix l; feature f;
  grouping g { $(repeat 100 'leaf x@ { if-feature f; type int8; default 1; }') }
}
END
cat > base.yang <<END
module base { prefix b; import library { prefix l; }
  $(repeat 2000 'container c@ { uses l:g { refine x5 { default 2; } } }')
}
END
cat > device.yang <<END
module device { prefix d; import base { prefix b; }
  $(repeat 2000 'augment /b:c@ { leaf y { type string; } }')
  $(repeat 2000 'deviation /b:c@/b:x7 { deviate not-supported; }')
}
END

"$PROGRAM" --enable '*' ./*.yang > out
test "$(wc -l < out)" -eq 202001
test "$(grep -c ' = 2$' out)" -eq 2000

"$PROGRAM" --enable '*' --explain x7 ./*.yang > out
test "$(grep -c ' is absent$' out)" -eq 2000

"$PROGRAM" --enable '*' --import-only library --import-only device ./*.yang > out
test "$(wc -l < out)" -eq 202001
test "$(grep -c ' x7? ' out)" -eq 2000

"$PROGRAM" --enable '*' --import-only base --explain y ./*.yang > out
test "$(grep -c ' belongs to base, which is only imported$' out)" -eq 2000

# Each of 2,000 mandatory choices has 100 fields, which all need the same feature.
cat > choices.yang <<END
module choices { prefix c; import library { prefix l; }
  $(repeat 2000 'container c@ { choice pick { mandatory true; case only { uses l:g; } } }')
}
END

"$PROGRAM" library.yang choices.yang > out 2> err
test "$(grep -c ' is mandatory, but none of its fields is present$' err)" -eq 2000

"$PROGRAM" --enable '*' library.yang choices.yang > out 2> err
test ! -s err
