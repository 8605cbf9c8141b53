#!/bin/sh
# Starts the built server, opens its first screen in Chromium, and saves a picture in tmp/frames.png.
# It fails on a 500, or if the page is blank, or logs or throws an error.
# It's skipped if Chromium doesn't start. To have it fail instead, as in CI, remove --skip-without-chromium.
cd "$(dirname "$0")/.." || exit

# Chromium may still be writing its profile when that's deleted, which fails with ENOTEMPTY. That's
# much rarer if the profile is in memory.
if scratch=$(mktemp -d -p /dev/shm 2>/dev/null); then
  trap 'rm -rf "$scratch"' EXIT
  export TMPDIR="$scratch"
fi

node "$STET_ROOT/web/browser/screenshots.mjs" --skip-without-chromium "$PROGRAM" tmp/frames.png
