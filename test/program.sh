# Runs the built program, $PROGRAM, for the shell scripts beside this file.
examples=$(dirname "$0")/../examples

# expect PATTERN STORE COMMAND...
# The command has to succeed, and print what the pattern matches. It gets any $flags too.
expect() {
  pattern=$1
  shift
  actual=$("$PROGRAM" ${flags-} "$@")
  case $actual in
    $pattern) ;;
    *) echo "$*: expected '$pattern', but got '$actual'"; exit 1 ;;
  esac
}
