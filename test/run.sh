#!/bin/sh
# Tests the output and exit codes of the built program.
. "$(dirname "$0")/helpers.sh"

cat > log <<'END'
{"notice":"dŵr","paragraph":"p","event":"added","language":"cy","text":"Dim dŵr."}
END
expect_exit 0 "$PROGRAM" work log
expect_text out 'Translate Welsh into English'
expect_text out 'dŵr/p: Welsh 1'

cat log log > twice
expect_exit 1 "$PROGRAM" work < twice
expect_text err 'line 2'

expect_exit 2 "$PROGRAM" work missing
expect_text err 'no such file or folder'

if [ -w /dev/full ]; then
  expect_exit 3 sh -c '"$PROGRAM" work log > /dev/full'
  expect_text err 'the output is incomplete'
fi

expect_exit 0 "$PROGRAM" --help
expect_text out usage
