#!/bin/sh
# Tests the output and exit codes of the built program, $PROGRAM. It runs in an empty folder.
set -eu
. "$(dirname "$0")/helpers.sh"

cat > sheet <<'END'
stand 1: reads 10, shearer Ana, class ewes
stand 1: reads 40, reset, shearer Ben
stand 1: reads 25
END
cat > expected <<'END'
Shearer  Class  Head
Ana      ewes     30
Ben      ewes     25
END
expect_exit 0 "$PROGRAM" sheet
diff expected out

echo 'stand 1: reads 3' >> sheet
expect_exit 1 "$PROGRAM" < sheet
expect_text err 'line 4: stand 1 drops from 25 (line 3) to 3'
expect_text out 'Ana      ewes         30'
expect_text out 'Ben      ewes   withheld  see line 4'

if [ -w /dev/full ]; then
  expect_exit 3 sh -c '"$PROGRAM" sheet > /dev/full'
  expect_text err 'the report is incomplete'
fi

expect_exit 2 "$PROGRAM" missing
expect_text err 'no such file or folder'

expect_exit 0 "$PROGRAM" --help
expect_text out usage
