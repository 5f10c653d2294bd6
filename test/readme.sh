#!/bin/sh
# README.md's examples have to run as they're shown, and print what it says.
set -eu

DIR=$(cd "$(dirname "$0")/.." && pwd)

# Each indented block is a command, which may go on after a backslash, and then its output.
mkdir -p tmp
ln -s "$PROGRAM" tmp/main
cp -R "$DIR/examples" .
awk '
  /^```/ { is_fenced = !is_fenced }
  is_fenced || !/^    / { next }
  /^    \$ / || goes_on { goes_on = /\\$/; sub(/^    (\$ )?/, ""); print > "commands"; next }
  { print substr($0, 5) > "expected" }
' "$DIR/README.md"
sh -e commands > printed
diff expected printed

# Prints the fenced block that's in a language.
block() { sed -n "/^\`\`\`$1\$/,/^\`\`\`\$/p" "$DIR/README.md" | sed '1d;$d'; }

eval "$(block sh)" > /dev/null
block stet > src/main.stet
stet run src/main.stet > ../printed
block text | diff - ../printed
