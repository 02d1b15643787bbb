#!/bin/sh
# Splits a million functions that each have a later link, among 200 screens behind a table of routes.
set -eu

# There are 10,000 packages, each a chain of 100 functions that add one to the top of the stack.
# Screen n calls every nth package. The functions' later links go to all those screens in turn.
awk 'BEGIN {
  print "function home\npush 0\ncall_later s200\nref routes\npush 5\nload\ncall_ref"
  print "call_later s200\nprint"
  print "home: home" > "screens"
  for (n = 2; n <= 200; n++) {
    routes = routes " @s" n
    print "s" n ": s" n > "screens"
    print "function s" n
    for (p = n; p <= 10000; p += n) print "call p" p ".1"
  }
  print "constant routes" routes
  for (p = 1; p <= 10000; p++) {
    for (i = 1; i <= 100; i++) {
      print "function p" p "." i "\npush 1\nadd\nref_later s" (p + i) % 199 + 2 "\ndrop"
      if (i < 100) print "call p" p "." i + 1
    }
  }
}' > app.asm

"$PROGRAM" assemble app.asm -o app
"$PROGRAM" split app screens -o out --allowance 20000 > report

# The first download is a header of 13 bytes, 21 for `home` and 799 for the routes.
grep -q "^The first download is 833 bytes, " report

# It leads to every other screen, for the bytes that the table gives as "after first".
grep "^home leads to " report > actual
awk '/^s[0-9]+ +[0-9]/ { print "home leads to " $1 ": " $4 " more bytes" }' report | diff - actual
[ "$(wc -l < actual)" -eq 199 ]

# Later calls fetch just what the report says, and only once.
"$PROGRAM" run out home > actual
awk 'BEGIN { print "[home: fetched 833 bytes]" }
  /^(home leads to s200|s200 leads to s7):/ { print "[" $4 " fetched " $5 " bytes]" }
  END { print 152800 }' report | diff - actual
