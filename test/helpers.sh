# What the scripts share. They run in an empty folder, and $PROGRAM is the built program.
examples=$(dirname "$0")/../examples

# Runs the program with the sample font.
pour() {
  "$PROGRAM" "$@" -f "$examples/sample.ttf"
}

# Runs a command, saves what it prints in the files out and err, and checks its exit code.
expect_exit() {
  expected_code=$1
  shift
  code=0
  "$@" > out 2> err || code=$?
  if [ "$code" != "$expected_code" ]; then
    echo "$*: expected exit code $expected_code, but got $code: $(cat err)"
    exit 1
  fi
}

expect_text() {
  grep -qF -- "$2" "$1" || { echo "expected '$2' in $1, but got: $(cat "$1")"; exit 1; }
}

# Prints the table of lines from the last report.
line_table() {
  sed -n '/^line /,/^$/p' out
}

# Checks that the last report's lines spell $1, if each is followed by $2.
expect_words() {
  words=$(line_table | sed '1d; $d; s/^ *[0-9]* *[0-9.]* *//' | awk -v ORS="$2" 1)
  [ "$words" = "$1" ] || { echo "expected the words '$1', but got '$words'"; exit 1; }
}

# Checks the first row of the last report's strokes, with one space between its columns.
expect_thinnest() {
  sed -n '/ y mm$/{n;p;}' out | tr -s ' ' > first_row
  expect_text first_row "$1"
}
