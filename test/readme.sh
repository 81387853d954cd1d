#!/bin/sh
# Checks that the example in README.md runs as shown, with $PROGRAM as the built program.
set -eu

# Prints the fenced block that's marked with this language.
block() { sed -n "/^\`\`\`$1\$/,/^\`\`\`\$/p" "$(dirname "$0")/../README.md" | sed '1d;$d'; }

block sh | sed '/^stet build$/d; s|^tmp/main|"$PROGRAM"|' > example
sh example > out
grep -q '^Settled at ' out
block text | diff - out
