#!/bin/sh
# Runs the program in README.md, and checks that it prints what README.md shows.
set -e
block() { sed -n "/^\`\`\`$1\$/,/^\`\`\`\$/p" README.md | sed '1d;$d'; }
mkdir -p tmp/readme
block stet | sed 's#^import fans/#import #' > tmp/readme/main.stet
block text > tmp/readme/shown.txt
stet run tmp/readme/main.stet | diff tmp/readme/shown.txt -
