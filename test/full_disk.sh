#!/bin/sh
# Writes a quote to a full disk, which has to exit with 3.
set -eu
. "$(dirname "$0")/helpers.sh"

if [ ! -c /dev/full ]; then
  echo "there's no /dev/full" > "$SKIP_FILE"
  exit 0
fi

write_rates 4.5
pallets 1 '120, 80, 100, 500' 0 | as_job EUR 1360 > job.json

code=0
"$PROGRAM" rates.json < job.json > /dev/full 2> err || code=$?
[ "$code" = 3 ] || fail "expected exit code 3, but got $code"
expect_line err 'the output is incomplete'
