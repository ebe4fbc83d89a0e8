# README.md's examples as whole programs, and what each prints. test/examples.sh and
# slow/importing.sh both read this, once they've set $package to the package's folder.

# Prints the code of an example, counting from 1.
example() {
  awk -v wanted="$1" '/^```/ { inside = /stet/ && ++count == wanted; next } inside' "$package/README.md"
}

# Prints a program that runs an example. The third replaces the second's `main`, and the fourth has
# none of its own.
program() {
  if [ "$1" = 3 ]; then example 2 | sed '/^fn main/,$d'; fi
  example "$1"
  if [ "$1" = 4 ]; then
    cat <<'END'

fn main() {
  io.make_folders("book")
  io.save("book/a", "hello")
  publish("book", [File { path: "a", size: 5, first_needed: 0s, rate: none }], "title")
  Console.print(read_ready(io.open("title"), "a").utf8_lossy())
}
END
  fi
}

expected_lines() {
  case $1 in
    1) printf '%s\n' "wait 1.792s" "73728 bytes can be played" ;;
    2) printf '%s\n' "index 20480, wait 65.536ms" "4096 bytes from 0" "480768 bytes from 479232" ;;
    3) printf '%s\n' "1.opus from 330s: 1000 bytes" "map.png from 300s: 20000 bytes" ;;
    4) printf '%s\n' hello ;;
  esac
}

# Checks that the file $2 prints just example $1's lines, and that its comments or its code show each.
check_output() {
  stet run "$2" > printed
  expected_lines "$1" | diff - printed
  while read -r line; do
    grep -qF "$line" "$2" || { echo "README.md doesn't show \"$line\""; exit 1; }
  done < printed
}
