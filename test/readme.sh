#!/bin/sh
# Runs README.md's example against the built server, and compares what it prints with what's shown.
set -eu
readme="$(dirname "$0")/../README.md"
block() { sed -n "/^\`\`\`$1\$/,/^\`\`\`\$/p" "$readme" | grep -v '^```'; }

if ! curl --help all 2> /dev/null | grep -q -e --json; then
  echo "the example needs a curl that has --json" > "$SKIP_FILE"
  exit 0
fi

# The server prints a line once it's listening.
mkfifo ready
"$PROGRAM" > ready 2> server.log &
server=$!
trap 'kill $server; wait $server' EXIT
exec 3< ready
read -r _ <&3

block sh | sed "s/127.0.0.1:8080/127.0.0.1:$PORT/" > example.sh
block text > shown
sh -e example.sh | tr -d '\r' > printed
diff shown printed
