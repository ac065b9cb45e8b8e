# What the scripts in this folder share. It has no #! line, so that it isn't run as a test.

# Runs the program with the arguments after $1. If that takes $1 seconds, stops it and fails.
within() (
  seconds=$1
  shift
  code=0
  timeout "$seconds" "$PROGRAM" "$@" || code=$?
  if [ "$code" = 124 ]; then echo "$* was stopped after $seconds s" >&2; fi
  exit "$code"
)

# Prints how many batches the replay in file $1 lists.
count_batches() {
  grep -c '^batch' "$1"
}

# Prints how many lines the edits in file $1 leave on the screen.
count_lines_left() {
  awk '$1 == "insert" { lines++ }
    $1 == "delete" { lines -= split($2, ends, "-") == 2 ? ends[2] - ends[1] + 1 : 1 }
    END { print lines + 0 }' "$1"
}
