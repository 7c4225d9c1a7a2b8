#!/bin/sh
# Runs the README's examples in a project of its own, as a caller would. It makes no claims, so it
# should have none of the package's to prove. A `proved require` on a `pub fn` would give it some.
set -e
package=$PWD
caller=$(mktemp -d)
trap 'rm -rf "$caller"' EXIT
cd "$caller"

# Prints the block with this language and number.
block() {
  awk -v start="\`\`\`$1" -v wanted="$2" \
    '/^```/ { inside = $0 == start && ++seen == wanted; next } inside' "$package/README.md"
}

stet new . tool empty > /dev/null
stet add "$package" lab/mri > /dev/null

for example in 1 2 3 4; do
  block stet $example > src/main.stet
  answer=$(stet run src/main.stet)
  [ "$answer" = "$(block text $example)" ] || { echo "example $example gave: $answer"; exit 1; }

  report=$(stet prove --time-limit 60 2>&1) || { echo "$report"; exit 1; }
  if echo "$report" | grep '^Proved'; then exit 1; fi
done
