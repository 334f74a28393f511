#!/bin/sh
# Runs the README's `sh` blocks, and expects just what its `text` blocks show.
. "$(dirname "$0")/helpers.sh"

project=$(cd "$(dirname "$0")/.." && pwd)
blocks() { sed -n '/^```'"$1"'$/,/^```$/p' "$project/README.md" | grep -v '^```'; }

# The program has been built already.
mkdir tmp
ln -s "$PROGRAM" tmp/main
ln -s "$project/examples" examples
blocks sh | grep -vx 'stet build' > commands
blocks text > shown

sh -e commands > printed 2>&1 || fail "a command failed: $(cat printed)"
diff shown printed || fail "the examples don't print what the README shows"
