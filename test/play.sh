#!/bin/sh
# Starts the built server, opens its first screen in Chromium, and saves a picture in tmp/frames.png.
# It fails on a 500, or if the page is blank, or logs or throws an error.
# It's skipped if Chromium doesn't start. To have it fail instead, as in CI, remove --skip-without-chromium.
cd "$(dirname "$0")/.." || exit

# On a busy machine, Chromium can still be saving its profile while that folder is being removed,
# and then the run stops with no verdict on the page. Only such a run is made again.
cleanup_race="^FAILED: screenshots.mjs stopped: Error: ENOTEMPTY: .* rmdir '.*/browser-"
for _ in 1 2 3 4 5; do
  output=$(node "$STET_ROOT/web/browser/screenshots.mjs" --skip-without-chromium "$PROGRAM" tmp/frames.png 2>&1)
  status=$?
  printf '%s\n' "$output"
  printf '%s\n' "$output" | grep -q "$cleanup_race" || break
done
exit "$status"
