#!/bin/sh
# Splits 20,000 screens that share no code, so every chunk is small and none finds a partner.
# It times a program from `stet build`, since the one in `stet test --scripts` is ten times slower:
#
#   stet build -o tmp/chunker && PROGRAM=$PWD/tmp/chunker slow/many_screens.sh
set -eu
scratch=$(mktemp -d)
trap 'rm -rf "$scratch"' EXIT
cd "$scratch"

awk 'BEGIN {
  for (n = 1; n <= 20000; n++) {
    print "function s" n "\npush 1\nprint"
    print "s" n ": s" n > "screens"
  }
}' > app.asm

"$PROGRAM" assemble app.asm -o app

# It takes about 6 seconds of processor time.
ulimit -t 30
"$PROGRAM" split app screens -o out > report
grep -qx "The first download is 18 bytes, of 360000 in 20,000 chunks." report
