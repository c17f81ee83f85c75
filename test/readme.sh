#!/bin/sh
# Runs README.md's example in a new project, as it says to, and compares what it prints.
set -eu

package=$(pwd)
work=$(mktemp -d)
trap 'rm -rf "$work"' EXIT

# The text of README.md's code block in a given language.
block() { sed -n "/^\`\`\`$1\$/,/^\`\`\`\$/p" "$package/README.md" | sed '1d;$d'; }

stet new "$work/app" tool empty
cd "$work/app"
stet add "$package" finance/breakage
block stet > src/main.stet
stet run src/main.stet > "$work/printed"
block text | diff - "$work/printed"
