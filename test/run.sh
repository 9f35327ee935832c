#!/bin/sh
# Runs the built program, $PROGRAM, with real processes, files and signals, in an empty folder.
set -eu

# Waits up to 30 seconds for a text to appear in the outbox.
await_notice() {
  for _ in $(seq 300); do
    if grep -qsF -- "$1" site/outbox/*.jsonl; then return; fi
    sleep 0.1
  done
  echo "the outbox never had $1"
  cat log
  exit 1
}

mkdir -p site/inbox
echo '{"ingredients":[{"name":"卵","grams":{"1個":50}},{"name":"しめじ"}]}' > site/dictionary.json
"$PROGRAM" site work 2> log &
worker=$!
trap 'kill $worker 2> /dev/null || true' EXIT

echo '{"id":"a","ingredients":[{"name":"卵","amount":"２コ"}]}' > site/inbox/a
await_notice '"grams":100.00'

# A sender that pauses partway through a file loses nothing.
{
  echo '{"id":"b","ingredients":[{"name":"卵","amount":"1個"}]}'
  sleep 2
  echo '{"id":"c","ingredients":[{"name":"卵","amount":"3個"}]}'
} > site/inbox/slow
await_notice '"id":"c"'

kill -TERM $worker
wait $worker
