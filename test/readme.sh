#!/usr/bin/env bash
# Runs the example in README.md with the built relay and free ports, and compares what it prints.
set -eu
readme="$(dirname "$0")/../README.md"

block() { sed -n "/^\`\`\`$1\$/,/^\`\`\`\$/p" "$readme" | sed '1d;$d'; }

example=$(block bash | sed -e 's|tmp/main|"$PROGRAM"|' \
  -e 's|\([:/]\)7000|\1$PORT|g' -e 's|\([:/]\)7001|\1$((PORT + 1))|g')
expected=$(block text)
[[ -n $example && -n $expected ]]
printed=$(timeout 60 bash -c "$example")
diff <(echo "$expected") <(echo "$printed")
