#!/bin/sh
# Runs test/grown_conditions.stet again, built for Node. It starts in the package's folder.
set -eu

if ! command -v node > /dev/null; then
  echo "node isn't installed" > "$SKIP_FILE"
  exit 0
fi

stet build test/grown_conditions.stet --js tmp/node
node tmp/node/grown_conditions.js
