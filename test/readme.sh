#!/bin/sh
# Follows README.md as a newcomer would, and runs its two programs just as they're shown.
set -eu
package=$PWD
folder=$(mktemp -d)
trap 'rm -rf "$folder"' EXIT
cd "$folder"

# Prints one of README's blocks of code, given its language and its place among those.
code_block() {
  awk -v start="\`\`\`$1" -v wanted="$2" '
    /^```/ { is_inside = ($0 == start && ++count == wanted); next }
    is_inside
  ' "$package/README.md"
}

eval "$(code_block sh 1 | sed 's/DIR/"$package"/')"
code_block stet 1 > src/main.stet
test "$(stet run)" = "$(code_block text 1)"

awk '
  { print }
  /^limits src\/main.stet/ { print "  may edit disk.img" }
  /^package acme/ { print "  may use files" }
' package.stet > granted
mv granted package.stet
code_block stet 2 > src/main.stet
test "$(stet run)" = "buy milk"
