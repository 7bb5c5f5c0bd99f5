#!/bin/sh
# Checks what NOTES.md says of the built program, $PROGRAM, with odd folders and broken streams.
set -eu

# Compares what came out, $2, with what should have, $1.
expect() { [ "$2" = "$1" ] || { echo "expected '$1', but got '$2'"; exit 1; }; }

# Runs the driver on the folder $1, and keeps its exit code in `code` and its errors in `errors`.
run() { code=0; "$PROGRAM" "$1" 2> errors || code=$?; }

echo "write 1:L:1:5:0" > write
echo "get 1" > get
written="stage ok restored 0
v1 1:L:1:5:0"

# The argument is always the folder, and the folders above it are made.
for folder in --help a/b/c; do
  run "$folder" < write > out
  expect 0 "$code"
  expect 86 "$(wc -c < "./$folder/pages" | tr -d ' ')"
done

# A file that links out of the folder is a storage error, and what it leads to is left alone.
echo precious > outside
for name in pages stage; do
  mkdir "linked-$name"
  ln -s ../outside "linked-$name/$name"
  run "linked-$name" < write > out
  expect 1 "$code"
  expect "" "$(cat out)"
  expect storage "$(tail -n 1 errors)"
  expect precious "$(cat outside)"
done

# So is standard input that can't be read, as a folder can't.
run unread < . > out
expect 1 "$code"
expect storage "$(cat errors)"

# If output is lost, the write is still stored, and the exit code says so.
if [ -c /dev/full ]; then
  run unheard < write > /dev/full
  expect 101 "$code"
  run unheard < get > out
  expect "$written" "$(cat out)"
fi

# A closed pipe ends it at once. The answers overflow any pipe long before the write is reached.
{ yes "get 1" | head -n 500000; cat write; } > long
{ run piped < long; echo "$code" > piped-code; } | head -n 1 > out
expect 141 "$(cat piped-code)"
run piped < get > out
expect "stage none restored 0
empty" "$(cat out)"

# If `stage` is another name for `pages`, that's a storage error, and the cues are left alone.
run joined < write > out
cp joined/pages saved
ln -sf pages joined/stage
run joined < write > out
expect 1 "$code"
expect storage "$(cat errors)"
cmp saved joined/pages
