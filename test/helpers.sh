# Shared by the scripts in this folder.

# Takes an exit code, and a command that has to exit with exactly that.
expect_exit() {
  expected=$1
  shift
  code=0
  "$@" || code=$?
  [ "$code" = "$expected" ] || { echo "$*: exited with $code, not $expected" >&2; exit 1; }
}
