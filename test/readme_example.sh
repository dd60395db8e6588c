#!/bin/sh
# The README's first example has to print just what the README shows.
set -e
mkdir -p tmp

# Prints the README's first block in this language.
block() {
  awk -v fence="\`\`\`$1" '$0 == fence { on = 1; next } on && $0 == "```" { exit } on' README.md
}

# Inside its own folder, the package is imported by its bare name.
block stet | sed 's|^import chat/wordmask|import wordmask|' > tmp/readme_example.stet
stet run tmp/readme_example.stet > tmp/readme_example.out
block text | diff - tmp/readme_example.out
