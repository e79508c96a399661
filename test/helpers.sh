# What the scripts share. Each writes the file `book` in its own folder, and reads the report in `out`.

# How many seconds an audit may take, where 0 is no limit.
time_limit=0

# Audits the book, and checks the exit code against $1 and the report's last line against the
# pattern $2. Any more arguments are options for the program.
expect_audit() {
  expected="$1: $2"
  shift 2
  code=0
  timeout "$time_limit" "$PROGRAM" book "$@" > out || code=$?
  found="$code: $(tail -n 1 out)"
  case $found in
    $expected) ;;
    *) echo "expected '$expected', but got '$found'"; exit 1 ;;
  esac
}

# Checks that $1 lines of the report have the text $2.
expect_lines() {
  count=$(grep -cF -- "$2" out) || true
  [ "$count" = "$1" ] || { echo "expected '$2' on $1 lines, but it's on $count"; exit 1; }
}

expect_search_finished() {
  expect_lines 0 'too many readings'
}
