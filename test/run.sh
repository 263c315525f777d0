#!/bin/sh
# Tests the output and exit codes of the built program, $PROGRAM. It runs in an empty folder.
set -eu

# Runs a command, saves what it prints in the files out and err, and checks its exit code.
expect_exit() {
  expected_code=$1
  shift
  code=0
  "$@" > out 2> err || code=$?
  if [ "$code" != "$expected_code" ]; then
    echo "$*: expected exit code $expected_code, but got $code: $(cat err)"
    exit 1
  fi
}

expect_text() {
  grep -qF -- "$2" "$1" || { echo "expected '$2' in $1, but got: $(cat "$1")"; exit 1; }
}

# r2 is scratch, and the only instruction is add r2, r1.
printf 'EBB1\4\0\0\0\0\0\0\0\1\2\1\0\0\0\0\0' > add.ebb
expect_exit 1 "$PROGRAM" forward add.ebb r1=5
expect_text out '# scratch not cleared: r2=5'
mv out state
expect_exit 0 "$PROGRAM" backward add.ebb --state state
expect_text out '# clean'

expect_exit 2 "$PROGRAM" forward missing
expect_text err 'no such file or folder'

# This would take centuries, so its trace has to come as it goes, and stop when it can't be written.
cat > endless.asm <<'END'
outer:  bnz r1, again
inner:  bnz r2, next
        addi r2, 1
next:   bnz r2, inner
        addi r1, 1
again:  bnz r1, outer
END
"$PROGRAM" forward endless.asm --trace | head -n 3 > out
expect_text out '# step 3: 2 (line 3: addi r2, 1) r2=0->1'

if [ -w /dev/full ]; then
  expect_exit 3 sh -c '"$PROGRAM" forward add.ebb > /dev/full'
  expect_exit 3 sh -c '"$PROGRAM" forward endless.asm --trace > /dev/full'

  # This run isn't clean, but losing its report matters more.
  expect_exit 3 sh -c '"$PROGRAM" forward add.ebb r1=5 > /dev/full'
  expect_text err 'the output is incomplete'
fi

expect_exit 0 "$PROGRAM" --help
expect_text out usage
