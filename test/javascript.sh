#!/bin/sh
# Runs large.stet as JavaScript, where strings have other costs than in a native build.
set -e

if ! command -v node >/dev/null; then
  echo "node isn't installed" >"$SKIP_FILE"
  exit 0
fi

stet build test/large.stet --js tmp/javascript
node tmp/javascript/large.js
