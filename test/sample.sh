#!/bin/sh
# Runs the built program, $PROGRAM, on the README's samples, which a separate writer makes.
set -eu
here=$(dirname "$0")

expect_exit() {
  expected_code=$1
  shift
  code=0
  "$@" > out 2> err || code=$?
  if [ "$code" != "$expected_code" ]; then
    echo "$*: expected exit code $expected_code, but got $code: $(cat err)"
    exit 1
  fi
}

python3 "$here/../examples/make_dump.py" shop > shop.dump
expect_exit 1 "$PROGRAM" shop.dump
diff "$here/../examples/shop.txt" out

cat shop.dump | expect_exit 1 "$PROGRAM" --threads
[ "$(cut -f 1 out | sort -u | wc -l)" -eq 5010 ]
[ "$(wc -l < out)" -eq 5010 ]

python3 "$here/../examples/make_dump.py" bank > bank.dump
expect_exit 0 "$PROGRAM" --stalls bank.dump
diff "$here/../examples/bank.txt" out

# The size of a symbol's name is in bytes, and not in characters.
PYTHONPATH="$here/../examples" python3 -B - > accents.dump <<'END'
import sys
from make_dump import Dump, RUNNING
dump = Dump()
dump.thread("main", "café main", RUNNING)
sys.stdout.buffer.write(dump.file())
END
expect_exit 0 "$PROGRAM" accents.dump
grep -q '^    café+0x10$' out

head -c 100000 shop.dump | expect_exit 2 "$PROGRAM"
grep -q 'damaged or incomplete' err
[ ! -s out ]

# The wrong file is refused without waiting for its end. This pipe stays open, so it has none.
mkfifo pipe
exec 3<> pipe
for name in pipe -; do
  printf ELF >&3
  expect_exit 2 timeout 30 "$PROGRAM" "$name" < pipe
  grep -q "isn't a Spindle dump" err
done

if [ -w /dev/full ]; then
  expect_exit 3 sh -c '"$PROGRAM" shop.dump > /dev/full'
  expect_exit 101 sh -c '"$PROGRAM" --help > /dev/full'
fi
