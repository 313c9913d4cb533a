#!/bin/sh
# Tests the output and exit codes of the built program, $PROGRAM. It runs in an empty folder.
set -eu

# Runs a command, saves what it prints in the files out and err, and checks its exit code.
expect_exit() {
  expected_code=$1
  shift
  code=0
  "$@" > out 2> err || code=$?
  if [ "$code" != "$expected_code" ]; then
    echo "$*: expected exit code $expected_code, but got $code: $(cat err)"
    exit 1
  fi
}

expect_text() {
  grep -qF -- "$2" "$1" || { echo "expected '$2' in $1, but got: $(cat "$1")"; exit 1; }
}

cat > plan.json <<'END'
{"band": {"waist_mm": 900, "shoulder_mm": 1400},
 "carts": [{"name": "A", "shelves_mm": [300, 1000],
   "parts": [{"name": "Hub", "grams": 6000, "shelf": 1, "pick": 1}]}]}
END
expect_exit 1 "$PROGRAM" plan.json sheets
expect_text out 'FLAGGED pick 1: Hub, 6,000 g'
[ "$(ls sheets | tr '\n' ' ')" = 'cart-1-shelf-1.ppm cart-1-shelf-2.ppm ' ]
[ "$(head -n 1 sheets/cart-1-shelf-1.ppm)" = P6 ]

# A folder's path may end in /. whether or not the folder is there.
for folder in dotted/. dotted/. "$PWD/deep/er/." ./.; do
  expect_exit 1 "$PROGRAM" plan.json "$folder"
  cmp sheets/cart-1-shelf-2.ppm "$folder/cart-1-shelf-2.ppm"
done

# A plan that has a sheet's name is kept, even if it comes by way of standard input.
expect_exit 1 "$PROGRAM" - sheets < plan.json
cp plan.json sheets/cart-1-shelf-1.ppm
expect_exit 2 "$PROGRAM" - sheets < sheets/cart-1-shelf-1.ppm
expect_text err "the plan has a sheet's name"
cmp plan.json sheets/cart-1-shelf-1.ppm

# An old sheet that's a link out of the folder is replaced, and what it led to is kept.
echo approved > archived.ppm
ln -sf ../archived.ppm sheets/cart-1-shelf-1.ppm
expect_exit 1 "$PROGRAM" - sheets < plan.json
[ "$(head -n 1 sheets/cart-1-shelf-1.ppm)" = P6 ]
[ "$(cat archived.ppm)" = approved ]

# NEW can't be the plan's own file, even if that comes by way of standard input or a hard link.
cp plan.json original.json
ln plan.json twin.json
for new in plan.json twin.json; do
  expect_exit 2 "$PROGRAM" --rearrange $new - sheets < plan.json
  expect_text err overwrite
  cmp original.json $new
done

# Nor can it be an old sheet that's a link out of the folder.
ln -s ../archived.ppm sheets/cart-2-shelf-1.ppm
expect_exit 2 "$PROGRAM" --rearrange sheets/cart-2-shelf-1.ppm plan.json sheets
expect_text err overwrite
[ "$(cat sheets/cart-2-shelf-1.ppm)" = approved ]

# Any other link is followed.
ln -s new.json link.json
expect_exit 0 "$PROGRAM" --rearrange link.json plan.json sheets
sed 's/"shelf": 1/"shelf": 2/' plan.json | cmp - new.json

if [ -w /dev/full ]; then
  expect_exit 3 sh -c '"$PROGRAM" plan.json sheets > /dev/full'
  expect_text err 'the list is incomplete'
fi

expect_exit 2 "$PROGRAM" missing sheets
expect_text err 'no such file or folder'

expect_exit 0 "$PROGRAM" --help
expect_text out usage
