#!/bin/sh
# If the input can't be read, it says so, still prints the closing sheet, and exits with 1.
set -eu

printf 'first call: 07:00\ngrace: 5m\nCamera: rest 11h, walk 20m\n  Ana Ruiz\n' > crew

status=0
"$PROGRAM" crew < . > out 2> errors || status=$?

test "$status" = 1
grep -q '^wrapdesk: "standard input"' errors
test "$(grep -c 'Ana Ruiz  not out' out)" = 2
