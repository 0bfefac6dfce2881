#!/bin/sh
# Runs the built program, $PROGRAM, with the real Python on real files.
set -eu

mkdir sam
echo '{"from": "jo@town.example", "to": "sam@cabin.example", "budget": 500, "since": "2027-01-03"}' \
  > sam/reader.json
for day in 1 2 3; do
  printf 'From x\nFrom: Times <n@t.example>\nDate: %s Jan 2027 08:00 -0700\n' $day
  printf 'Content-Type: text/html\n\n<h1>Times</h1><h2>Roads</h2><p>Snow: %s cm<p>Box 12.<p>Unsubscribe.\n\n' $day
done > mail.mbox

"$PROGRAM" digest sam --mail mail.mbox
test "$(tr -d '\r' < sam/outbox/1.eml | sed '1,/^$/d' | tr '\n' '|')" = '# Times, Jan 3|Roads|Snow: 3 cm||Box 12.||'

for mailbox in missing sam/reader.json sam; do
  code=0
  "$PROGRAM" digest sam --mail $mailbox 2> err || code=$?
  test $code = 1
  grep -q "can't read $mailbox" err
done
