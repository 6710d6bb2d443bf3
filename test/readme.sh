#!/bin/sh
# Runs README.md's first program and its test, as they're shown there.
set -eu
mkdir -p tmp
folder=$(mktemp -d tmp/readme_XXXXXX)
trap 'rm -r "$folder"' EXIT

# Prints the first block in the language $2 that follows the heading $1.
block() {
  sed -n "/^## $1/,\$p" README.md | sed -n "/^\`\`\`$2\$/,/^\`\`\`\$/p" | sed '1d; /^```$/,$d'
}

# Inside the package's own folder, it's imported by its bare name.
block 'A first program' stet | sed 's|bench/retest|retest|' > "$folder/main.stet"
block 'A first program' text > "$folder/expected"
block 'Testing your program' stet > "$folder/main.tests"
test -s "$folder/expected" && test -s "$folder/main.tests" || { echo "a block is missing"; exit 1; }

stet run "$folder/main.stet" > "$folder/printed"
diff "$folder/expected" "$folder/printed"
stet test "$folder/main.tests"
