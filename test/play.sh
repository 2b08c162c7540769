#!/bin/sh
# Starts the built server, opens its first screen in Chromium, and saves a picture in tmp/frames.png.
# It fails on a 500, if the page is blank, or logs or throws an error, or if Chromium doesn't start.
cd "$(dirname "$0")/.." || exit

# Chromium may still be saving a file at the end (see support/chromium), so removal has a second go.
profile=$(mktemp -d) || exit
trap 'rm -rf "$profile" 2>/dev/null || { sleep 1; rm -rf "$profile"; }' EXIT
export PLAY_PROFILE="$profile" PLAY_CHROME="${CHROME:-$CHROME_PATH}"
export CHROME="$PWD/support/chromium" CHROME_PATH="$PWD/support/chromium"

node "$STET_ROOT/web/browser/screenshots.mjs" "$PROGRAM" tmp/frames.png
