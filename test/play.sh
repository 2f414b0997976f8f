#!/bin/sh
# Starts the built server, opens its first screen in Chromium, and saves a picture in tmp/frames.png.
# It fails on a 500, or if the page is blank, or logs or throws an error.
# It's skipped if Chromium doesn't start. To have it fail instead, as in CI, remove --skip-without-chromium.
cd "$(dirname "$0")/.." || exit

# screenshots.mjs kills Chromium and at once deletes its profile, where Chromium's network process may still
# be saving a file. On a busy machine, that fails with ENOTEMPTY. So start Chromium with another profile,
# which stays until `stet test` clears TMPDIR.
REAL_CHROME=${CHROME:-${CHROME_PATH:-$(command -v chromium || command -v chromium-browser || command -v google-chrome)}}
if [ -n "$REAL_CHROME" ]; then
  CHROME=$(mktemp -d)/chromium || exit
  cat > "$CHROME" <<'END'
#!/bin/sh
for argument; do
  shift
  case $argument in --user-data-dir=*) argument=--user-data-dir=$0-profile ;; esac
  set -- "$@" "$argument"
done
exec "$REAL_CHROME" "$@"
END
  chmod +x "$CHROME"
  export CHROME REAL_CHROME
fi

exec node "$STET_ROOT/web/browser/screenshots.mjs" --skip-without-chromium "$PROGRAM" tmp/frames.png
