#!/bin/sh
# Checks that a state's comment lines and blank lines take no memory in the built program.
set -eu

if ! env time -f %M -o peak true; then
  echo 'this needs GNU time, to measure memory' > "$SKIP_FILE"
  exit 0
fi

printf 'top: bnz r1, bottom\naddi r1, 1\nbottom: bnz r1, top\n' > count.asm
"$PROGRAM" forward count.asm m5=7 --steps 500000 > plain
"$PROGRAM" forward count.asm m5=7 --steps 500000 --trace > traced

# Reads a state, and saves it in the file out, with the most memory that took, in KB, in peak.
read_back() {
  env time -f %M -o peak "$PROGRAM" backward count.asm --steps 0 --state "$1" > out
}

read_back plain
mv out expected
limit=$(($(cat peak) + 4000))

# The file called state has over 20 MB, and has to be read just as plain is, from a file or a pipe.
expect_plain() {
  for source in state -; do
    if [ "$source" = - ]; then cat state | read_back -; else read_back state; fi
    diff expected out
    if [ "$(cat peak)" -gt "$limit" ]; then
      printf '%s\n' "$1, with --state $source: took $(cat peak) KB, which is over $limit"
      exit 1
    fi
  done
}

for heading in '# my run\n' '\n' '\357\273\277' 'r9=0\n' ''; do
  { printf "$heading"; cat traced; } > state
  expect_plain "a trace after '$heading'"
done

# Each kind of line that has no input, before, among and after the lines that do.
long=$(printf '#%100000s' x)
for line in '' ' \t\f' '\r' '#' '# r1=5\r' ' \t# indented' '# caf\303\251 \360\237\230\200' "$long"; do
  yes "$(printf "$line")" | head -c 21000000 | sed '$d' > filler
  for above in 0 1 3; do
    { head -n "$above" plain; cat filler; tail -n "+$((above + 1))" plain; } > state
    expect_plain "lines of '$(printf '%.40s' "$line")' after line $above"
  done
done
