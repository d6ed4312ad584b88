#!/bin/sh
set -e

# Runs README.md's examples in a new project that adds this package, as a user's would.
package=$PWD
folder=$(mktemp -d)
trap 'rm -rf "$folder"' EXIT
cd "$folder"
stet new user tool empty
cd user
stet add "$package" search/ranksweep

# Prints one of the fenced blocks, given its language and its number among those.
block() {
  awk -v fence="\`\`\`$1" -v wanted="$2" \
    '/^```/ { is_inside = ($0 == fence && ++seen == wanted); next } is_inside' "$package/README.md"
}

count=$(grep -c '^```stet$' "$package/README.md")
for example in $(seq "$count"); do
  block stet "$example" > src/main.stet
  printed=$(stet run src/main.stet)
  test "$printed" = "$(block text "$example")"
done
