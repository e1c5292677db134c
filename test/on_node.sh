#!/bin/sh
# Builds the program in test/node for Node, and runs it there. It runs in the package's folder.
set -eu

if ! command -v node > /dev/null; then
  echo "node isn't installed" > "$SKIP_FILE"
  exit 0
fi

stet build test/node/grown_conditions.stet --js tmp/node
node tmp/node/grown_conditions.js
