# What the scripts here check of the output in the file `out`.

expect_line() {
  grep -qF -- "$1" out || { echo "expected '$1', but the output ends: $(tail out)"; exit 1; }
}

# Takes how many lines there should be that match a pattern, and the pattern.
expect_count() {
  [ "$(grep -c -- "$2" out)" -eq "$1" ] || { echo "expected $1 of '$2', but the output ends: $(tail out)"; exit 1; }
}
