#!/bin/sh
# The staff file can be a pipe, which can only be read once. The test runner sets PROGRAM and PORT.
set -e
mkfifo output
echo 'ann 1 the-secret-token-of-ann' |
  "$PROGRAM" --listen "127.0.0.1:$PORT" --staff /dev/stdin > output &
trap 'kill $!' EXIT
read -r first_word _ < output
test "$first_word" = listening
