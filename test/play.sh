#!/bin/sh
# Starts the built server, opens its first screen in Chromium, and saves a picture in tmp/frames.png.
# It fails on a 500, or if the page is blank, or logs or throws an error.
# It's skipped if Chromium doesn't start. To have it fail instead, as in CI, remove --skip-without-chromium.
cd "$(dirname "$0")/.." || exit
log=$(mktemp) || exit
trap 'rm -f "$log"' EXIT

# On a busy machine, Chromium can still be writing to its profile while that's being deleted. Only
# then is the run repeated, and it still has to pass.
for _ in 1 2 3 4 5 6; do
  node "$STET_ROOT/web/browser/screenshots.mjs" --skip-without-chromium "$PROGRAM" tmp/frames.png >"$log" 2>&1
  status=$?
  cat "$log"
  [ $status -ne 0 ] && grep -q "ENOTEMPTY.*/browser-" "$log" || break
done
exit $status
