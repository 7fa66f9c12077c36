#!/bin/sh
# Runs README.md's example, and expects it to print what README.md says.
set -e

block() { sed -n "/^\`\`\`$1\$/,/^\`\`\`\$/p" README.md | sed '1d;$d'; }

mkdir -p tmp/readme
block stet | sed 's|acme/behaviortree|behaviortree|' > tmp/readme/main.stet
stet run tmp/readme/main.stet > tmp/readme/printed.txt
block text | diff - tmp/readme/printed.txt
rm -r tmp/readme
