#!/bin/sh
# The built program, $PROGRAM, has to exit with 3 and say why when its output can't be written.
set -eu

if [ ! -w /dev/full ]; then
  echo "this system has no /dev/full" > "$SKIP_FILE"
  exit 0
fi

expect_loss() {
  code=0
  printf '0:00 10 70 0\n0:05 10 70 0\n' | "$PROGRAM" "$@" > /dev/full 2> errors || code=$?
  if [ "$code" -ne 3 ] || ! grep -q '^hygrometer: the output is incomplete' errors; then
    echo "expected exit code 3 and a message, but got $code: $(cat errors)"
    exit 1
  fi
}

expect_loss
expect_loss --csv 60
