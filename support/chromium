#!/bin/sh
# Starts Chromium for test/play.sh, with its profile in PLAY_PROFILE.
#
# screenshots.mjs kills Chromium and at once removes the profile that it made for it. But Chromium's
# network process saves a file there a moment later, so the removal sometimes fails with ENOTEMPTY.
# The flag is replaced, and not given again, since Debian's launcher reorders the arguments.
for argument; do
  shift
  case $argument in --user-data-dir=*) argument="--user-data-dir=$PLAY_PROFILE" ;; esac
  set -- "$@" "$argument"
done

for name in "$PLAY_CHROME" chromium chromium-browser google-chrome; do
  command -v "$name" >/dev/null && exec "$name" "$@"
done
echo "Chromium isn't on PATH. Set CHROME to where it is." >&2
exit 127
