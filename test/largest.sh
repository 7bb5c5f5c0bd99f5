#!/bin/sh
# Runs the largest inputs through the built program, $PROGRAM. It starts in an empty folder.
set -eu

# Prints entries for the pages from $1 to $2, in descending order and on one line.
entries() { seq "$2" -1 "$1" | sed 's/$/:M:512:65535:999999/' | tr '\n' ' '; }

# Runs the driver on the file `in`, and checks its exit code and that it prints the file `expected`.
expect_run() {
  code=0
  "$PROGRAM" d < in > out || code=$?
  [ "$code" = "$1" ] || { echo "expected exit code $1, but got $code"; exit 1; }
  cmp expected out
}

# Fill every page. The last full batch is cut one byte after its stage.
{
  echo "write $(entries 9984 9999)"
  for first in $(seq 64 64 9920); do echo "write $(entries "$first" $((first + 63)))"; done
  echo "cut 2766 $(entries 0 63)"
} > in
{ echo "stage none restored 0"; echo "ok 16"; yes "ok 64" | head -n 155; echo cut; } > expected
expect_run 3
[ "$(wc -c < d/pages)" -eq 430000 ]
[ "$(wc -c < d/stage)" -eq 2765 ]

# Recover that batch, and read every page 20 times.
for _ in $(seq 20); do seq 0 9999; done > pages
sed 's/^/get /' pages > in
{ echo "stage ok restored 64"; sed 's/.*/v1 &:M:512:65535:999999/' pages; } > expected
expect_run 0

# Lines and numbers have no limit on their length, and a mistake at the very end still wins.
{
  echo "write $(entries 0 64)"
  echo "write $(entries 0 299999)"
  echo "write $(entries 0 299999) 1:X:1:0:0"
  echo "get $(yes 0 | head -n 1000000 | tr -d '\n')7"
} > in
printf '%s\n' "stage ok restored 0" "error range" "error range" "error malformed" \
  "v1 7:M:512:65535:999999" > expected
expect_run 0

# A last line without its LF isn't run, however long it is, and wherever it ends among the pieces
# that are read from a file or a pipe. With its LF, it's answered as usual.
cp -R d before
for size in 4095 4096 4097 12288 65535 65536 65537 5000000; do
  printf "%${size}s" "flip 7" > in
  printf '%s\n' "stage ok restored 0" "error unfinished" > expected
  expect_run 0
  cat in | "$PROGRAM" d | cmp expected -

  printf "%$((size - 1))s\n" "get 7" > in
  printf '%s\n' "stage ok restored 0" "v1 7:M:512:65535:999999" > expected
  expect_run 0
  cat in | "$PROGRAM" d | cmp expected -
done
diff -r before d

# List and check all of the pages, and then again once every one of them is damaged.
seq 0 9999 | sed 's/$/:M:512:65535:999999/' > cues
printf '%s\n' list check > in
printf '%s\n' "stage ok restored 0" "pages 10000: $(paste -s -d ' ' cues)" \
  "cues 10000 damaged 0" > expected
expect_run 0

tr M X < before/pages > d/pages
: > d/stage
printf '%s\n' "stage none restored 0" \
  "pages 10000: $(seq 0 9999 | sed 's/$/:damaged/' | paste -s -d ' ' -)" \
  "cues 0 damaged 10000: $(seq 0 9999 | paste -s -d ' ' -)" > expected
expect_run 0

# Repair them all. The last full batch is cut one byte after its 64 blots and its stage.
{
  echo "repair $(entries 0 64)"
  echo "repair $(entries 0 299999)"
  echo "repair $(entries 9984 9999)"
  for first in $(seq 64 64 9920); do echo "repair $(entries "$first" $((first + 63)))"; done
  echo "cut 5518 repair $(entries 0 63)"
} > in
{
  printf '%s\n' "stage none restored 0" "error range" "error range" "ok 16"
  yes "ok 64" | head -n 155
  echo cut
} > expected
expect_run 3

echo check > in
printf '%s\n' "stage ok restored 64" "cues 10000 damaged 0" > expected
expect_run 0
cmp before/pages d/pages

# Erase every page, and then write them all again. Each goes on from the version that it had.
{
  seq 0 9999 | sed 's/^/erase /'
  echo "erase $(yes 0 | head -n 1000000 | tr -d '\n')7"
  echo "erase $(yes 9 | head -n 1000000 | tr -d '\n')"
  printf '%s\n' list check
} > in
{
  echo "stage ok restored 0"
  yes "ok 1" | head -n 10000
  printf '%s\n' "ok 0" "error range" "pages 0" "cues 0 damaged 0"
} > expected
expect_run 0

{
  for first in $(seq 0 50 9950); do echo "write $(entries "$first" $((first + 49)))"; done
  seq 0 9999 | sed 's/^/get /'
} > in
{ echo "stage ok restored 0"; yes "ok 50" | head -n 200; sed 's/^/v2 /' cues; } > expected
expect_run 0
