# Helpers for the scripts in this folder, which read it with `.`. It isn't a test itself.

fail() {
  echo "$1"
  exit 1
}

# Takes an exit code, a part of the message, and then the program's arguments. The command may print
# nothing else, and mustn't make a file called `refused`.
expect_refusal() {
  expected_code=$1 message=$2 code=0
  shift 2
  timeout 20 "$PROGRAM" "$@" > printed 2> err || code=$?
  [ "$code" = "$expected_code" ] || fail "$*: expected exit code $expected_code, but got $code"
  grep -qF -e "$message" err || fail "$*: expected '$message', but got: $(cat err)"
  { [ ! -s printed ] && [ ! -e refused ]; } || fail "$*: something was written"
}
