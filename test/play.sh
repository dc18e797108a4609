#!/bin/sh
# Starts the built server, opens its first screen in Chromium, and saves a picture in tmp/frames.png.
# It fails on a 500, or if the page is blank, or logs or throws an error.
# It's skipped if Chromium doesn't start. To have it fail instead, as in CI, remove --skip-without-chromium.

# The last command deletes its Chromium's profile while Chromium's helpers may still be writing there,
# which on a busy machine fails with ENOTEMPTY. So this wrapper moves the profile to the script's
# scratch folder, which `stet test` deletes later.
if REAL_CHROMIUM=$(command -v "${CHROME:-chromium}"); then
  scratch=$(mktemp -d) || exit
  export REAL_CHROMIUM PROFILE="$scratch/profile" CHROME="$scratch/chromium"
  cat > "$CHROME" <<'END'
#!/bin/sh
for arg; do
  shift
  case $arg in --user-data-dir=*) arg=--user-data-dir=$PROFILE ;; esac
  set -- "$@" "$arg"
done
exec "$REAL_CHROMIUM" "$@"
END
  chmod +x "$CHROME"
fi

cd "$(dirname "$0")/.." || exit
exec node "$STET_ROOT/web/browser/screenshots.mjs" --skip-without-chromium "$PROGRAM" tmp/frames.png
