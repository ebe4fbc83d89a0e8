#!/bin/sh
# Adds the package to a new program, and runs README.md's examples there. A user's build proves the
# reader's guards for any `fetch`, and without proofs/found, so it can fail where ours passes.
set -eu

package=$PWD
program=$(mktemp -d)
trap 'rm -rf "$program"' EXIT
cd "$program"

cp "$package/package.stet" .
mkdir src
echo 'fn main() {}' > src/main.stet
stet add "$package" you/arriving

example() {
  awk -v wanted="$1" '/^```/ { inside = /stet/ && ++count == wanted; next } inside' "$package/README.md"
}

example 1 > src/main.stet
stet prove
test "$(stet run src/main.stet)" = "wait 1.792s
73728 bytes can be played"

example 2 > src/main.stet
test "$(stet run src/main.stet)" = "index 20480, wait 65.536ms
4096 bytes from 0
480768 bytes from 479232"

example 3 > src/main.stet
test "$(stet run src/main.stet)" = "1.opus from 330s: 1000 bytes
map.png from 300s: 20000 bytes"

example 4 > src/main.stet
cat >> src/main.stet <<'END'

fn main() {
  publish("book", [File { path: "a", size: 5, first_needed: 0s, rate: none }], "title")
  Console.print(read_ready(io.open("title"), "a").utf8_lossy())
}
END

mkdir book
printf hello > book/a
stet needs src/main.stet --fix
stet prove
test "$(stet run src/main.stet)" = hello
