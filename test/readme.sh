#!/bin/sh
# Runs the example in README.md with the built program, $PROGRAM. The `sh` blocks have to print the
# `text` blocks, apart from the times, the host name and the temporary folder.
. "$(dirname "$0")/common.sh"

blocks() { sed -n "/^\`\`\`$1\$/,/^\`\`\`\$/p" "$(dirname "$0")/../README.md" | grep -v '^```'; }

anywhere() {
  sed -E 's/[0-9-]+T[0-9:]+Z/TIME/; s/[0-9]+[sm] ago/AGE/g' |
    sed -E 's|([^ ]*:)?/[^ ]*/drive|DRIVE|; s/, on [^ ]*, can/, on HOST, can/'
}

mkdir bin
ln -s "$PROGRAM" bin/onepicture
blocks sh > example
blocks text | anywhere > expected
PATH="$top/bin:$PATH" TMPDIR=$top sh -eu example > out
anywhere < out | diff -b expected -
