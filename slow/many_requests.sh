#!/bin/sh
# Asks for 2 requests where 200 screens have about 5,000 each, and the allowance soon runs out.
# It times a program from `stet build`, as many_screens.sh does:
#
#   stet build -o tmp/chunker && PROGRAM=$PWD/tmp/chunker slow/many_requests.sh
set -eu
scratch=$(mktemp -d)
trap 'rm -rf "$scratch"' EXIT
cd "$scratch"

awk 'BEGIN {
  srand(1)
  print "function home"
  print "home: home" > "screens"
  for (n = 1; n <= 200; n++) {
    print "s" n ": s" n > "screens"
    print "function s" n
    for (p = 1; p <= 10000; p++) if (rand() < 0.5) print "call p" p
  }
  for (p = 1; p <= 10000; p++) {
    print "function p" p
    for (i = 0; i < 10 + p % 50; i++) print "push 1\ndrop"
  }
}' > app.asm

"$PROGRAM" assemble app.asm -o app

# It takes a few seconds of processor time. Trying every pair for each screen takes a minute.
ulimit -t 20
"$PROGRAM" split app screens -o out --max-requests 2 > report
awk '/^s[0-9]/ { seen++; if ($5 > 4096) over = 1 } END { exit over || seen != 200 }' report
