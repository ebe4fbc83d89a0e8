#!/bin/sh
# Runs README.md's examples against this folder's package, and checks what they print.
set -eu

package=$PWD
mkdir -p tmp
folder=$(mktemp -d "$package/tmp/examples.XXXXXX")
trap 'rm -rf "$folder"' EXIT
cd "$folder"

example() {
  awk -v wanted="$1" '/^```/ { inside = /stet/ && ++count == wanted; next } inside' "$package/README.md" |
    sed 's,^import you/arriving,import arriving,'
}

# Checks that main.stet prints just these lines, and that its comments or its code show each of them.
expect_lines() {
  stet run main.stet > printed
  printf '%s\n' "$@" | diff - printed
  for line in "$@"; do
    grep -qF "$line" main.stet || { echo "README.md doesn't show \"$line\""; exit 1; }
  done
}

example 1 > main.stet
expect_lines "wait 1.792s" "73728 bytes can be played"

example 2 > main.stet
expect_lines "index 20480, wait 65.536ms" "4096 bytes from 0" "480768 bytes from 479232"

example 3 > main.stet
expect_lines "1.opus from 330s: 1000 bytes" "map.png from 300s: 20000 bytes"

# demo/on_disk.stet is a copy of this one, which has tests of its own.
example 4 > main.stet
sed '1,2d' "$package/demo/on_disk.stet" | diff - main.stet
cat >> main.stet <<'END'

fn main() {
  io.make_folders("book")
  io.save("book/a", "hello")
  publish("book", [File { path: "a", size: 5, first_needed: 0s, rate: none }], "title")
  Console.print(read_ready(io.open("title"), "a").utf8_lossy())
}
END

expect_lines hello

test -z "$(example 5)" || { echo "README.md has an example that isn't run here"; exit 1; }
