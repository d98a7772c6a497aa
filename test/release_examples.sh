#!/bin/sh
# Each of README.md's examples is released, and prints what README.md shows.
set -eu

# Prints README.md's block in the language $1 that's number $2 of those, from 1.
block() {
  awk -v fence="\`\`\`$1" -v wanted="$2" '
    /^```/ { is_inside = $0 == fence && ++seen == wanted; next }
    is_inside' README.md
}

examples=$(grep -c '^```stet$' README.md)
for example in $(seq "$examples"); do
  printed=$(block stet "$example" | caller/release.sh)
  if [ "$printed" != "$(block text "$example")" ]; then
    printf 'example %s printed:\n%s\n' "$example" "$printed" >&2
    exit 1
  fi
done
