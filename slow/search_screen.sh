#!/bin/sh
# Times --max-requests on 20,000 pages and a search screen that prints all their texts.
# It times a program from `stet build`, as many_screens.sh does:
#
#   stet build -o tmp/chunker && PROGRAM=$PWD/tmp/chunker slow/search_screen.sh
set -eu
scratch=$(mktemp -d)
trap 'rm -rf "$scratch"' EXIT
cd "$scratch"

awk -v n=20000 'BEGIN {
  for (i = 0; i < 8000; i++) xs = xs "x"
  print "home: home\nsearch: search" > "screens"
  print "function home\nfunction search"
  for (i = 0; i < n; i++) print "ref t" i "\nprint"
  for (i = 0; i < n; i++) {
    print "s" i ": s" i > "screens"
    print "function s" i "\nref t" i "\nprint"
    print "text t" i " \"" substr(xs, 1, 100 + i * 4871 % 7900) "\""
  }
}' > app.asm

"$PROGRAM" assemble app.asm -o app

# The option may take as long again as the split does without it, and 5 seconds more.
for allowance in 4096 1000000000; do
  start=$(date +%s)
  "$PROGRAM" split app screens -o out --allowance $allowance > report
  plain=$(($(date +%s) - start))
  timeout $((2 * plain + 5)) \
    "$PROGRAM" split app screens -o out --allowance $allowance --max-requests 6 > report
  echo "allowance $allowance: $plain s without the option, $(($(date +%s) - start - plain)) s with it"
done

grep -qx "Most requests after the first download: 6, for search." report
