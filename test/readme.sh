#!/bin/sh
# Runs each of README.md's examples, which has to print what the comments beside its prints say.
set -e
mkdir -p tmp

count=$(grep -c '^```stet$' README.md)
for number in $(seq "$count"); do
  example=tmp/readme_$number
  awk -v wanted="$number" '
    /^```/ { is_wanted = $0 == "```stet" && ++seen == wanted; next }
    is_wanted { sub("local/savepoints", "savepoints"); print }' README.md > "$example.stet"
  stet run "$example.stet" > "$example.out"
  sed -n 's|.*Console\.print.*  // ||p' "$example.stet" | diff - "$example.out"
done
