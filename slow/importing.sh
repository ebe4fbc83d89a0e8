#!/bin/sh
# Adds the package to a new program, and runs README.md's examples there. A user's build proves the
# reader's guards for any `fetch`, and without proofs/found, so it can fail where ours passes.
set -eu

package=$PWD
. "$package/test/readme/examples.sh"
folder=$(mktemp -d)
trap 'rm -rf "$folder"' EXIT
cd "$folder"

cp "$package/package.stet" .
mkdir src
echo 'fn main() {}' > src/main.stet
stet add "$package" you/arriving

program 1 > src/main.stet
stet prove
for number in 1 2 3; do
  program $number > src/main.stet
  check_output $number src/main.stet
done

# Only this one uses files, and passes a `fetch` of its own.
program 4 > src/main.stet
stet needs src/main.stet --fix
stet prove
check_output 4 src/main.stet
