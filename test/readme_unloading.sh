#!/bin/sh
# Runs README.md's first example in a new program, as it says to, and expects what it shows.
set -eu
package=$PWD
folder=$(mktemp -d)
trap 'rm -rf "$folder"' EXIT

# Prints the first block in README.md that's in the language $1.
first_block() {
  awk -v fence="\`\`\`$1" 'inside && /^```/ { exit } inside; $0 == fence { inside = 1 }' \
    "$package/README.md"
}

# This adds a copy of the package, since the other scripts are changing its tmp/ folder.
mkdir "$folder/package"
cp -R package.stet revocable.stet kernel tests "$folder/package"

stet new "$folder/game" tool empty
cd "$folder/game"
stet add "$folder/package" mods/revocable
first_block stet > src/main.stet
stet run src/main.stet > "$folder/printed"
first_block text | diff - "$folder/printed"
