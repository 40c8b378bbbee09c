#!/bin/sh
# README.md's first example runs as it's shown, and prints what README.md says.
set -eu

first_block() {
  awk -v fence="\`\`\`$1" '$0 == fence { inside = 1; next } inside && /^```/ { exit } inside' README.md
}

package=$PWD
example=$(first_block stet)
expected=$(first_block text)
project=$(mktemp -d)
trap 'rm -rf "$project"' EXIT

cd "$project"
stet new . tool empty
stet add "$package" tuning/zoom
printf '%s\n' "$example" > src/main.stet
printed=$(stet run src/main.stet)
if [ "$printed" != "$expected" ]; then
  echo "it printed '$printed', but README.md says '$expected'" >&2
  exit 1
fi
