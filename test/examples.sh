#!/bin/sh
# Runs README.md's examples against this folder's package, and checks what they print.
set -eu

package=$PWD
. "$package/test/readme/examples.sh"
mkdir -p tmp
folder=$(mktemp -d "$package/tmp/examples.XXXXXX")
trap 'rm -rf "$folder"' EXIT
cd "$folder"

import_from_here() { sed 's,^import you/arriving,import arriving,'; }

for number in 1 2 3 4; do
  program $number | import_from_here > main.stet
  check_output $number main.stet
done

test -z "$(example 5)" || { echo "README.md has an example that isn't run here"; exit 1; }

# demo/on_disk.stet is a copy of this one, which has tests of its own.
example 4 | import_from_here > shown
sed '1,2d' "$package/demo/on_disk.stet" | diff - shown
