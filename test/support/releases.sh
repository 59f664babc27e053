# Releases the programs in test/releases.txt. Source project.sh before this.

# Prints the table's rows, without the spaces that line them up.
rows() {
  sed '/^#/d; /^$/d; s/ *| */|/g' "$package/test/releases.txt"
}

# Prints src/input.stet, whose bytes() returns the given text if the input is none.
input_module() {
  case $1 in
    none) echo "pub fn bytes() -> List<u8> { copy \"$2\".bytes }" ;;
    stdin) printf '%s\n' 'import io' '' 'pub fn bytes() -> List<u8> { io.stdin().read_all() }' ;;
    *) echo "there's no input called $1" >&2; return 1 ;;
  esac
}

# Takes a row's program, input and `must` lines. Releases the program, and checks what it prints.
release() {
  source=$package/test/programs/$1.stet.in
  text=$(sed -n 's|^// Input: ||p' "$source")
  sed '1,/^\/\/ Output:$/d; s|^// ||' "$source" > expected
  echo "$3" | tr ',' '\n' | sed 's/^ *\(..*\)/must \1/' | cat - "$source" > src/main.stet &&
    input_module "$2" "$text" > src/input.stet &&
    stet release < /dev/null &&
    printf '%s' "$text" | out/main > printed &&
    diff expected printed
}

# Releases each row of a group, and fails at the end if any of them did.
release_group() {
  rows > rows
  grep -q "^$1|" rows
  status=0
  while IFS='|' read -r group program input musts; do
    test -f "$package/test/release_$group.sh" || { echo "no script releases $group"; return 1; }
    test "$group" = "$1" || continue
    release "$program" "$input" "$musts" ||
      { echo "case failed: $program | $input | $musts"; status=1; }
  done < rows

  return $status
}
