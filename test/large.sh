#!/bin/sh
# Splits a module of a million functions among 200 screens, and opens some of them.
set -eu

# There are 10,000 packages, each a chain of 100 functions that add one to the top of the stack.
# Screen n calls every nth package, and adds the result to a variable that all the screens share.
awk 'BEGIN {
  print "function home\npush 0\nprint\nvariable total 0"
  print "home: home" > "screens"
  for (n = 2; n <= 200; n++) {
    print "s" n ": s" n > "screens"
    print "function s" n "\nref total\npush 0\nref total\npush 0\nload"
    for (p = n; p <= 10000; p += n) print "call p" p ".1"
    print "dup\nprint\nstore"
  }
  for (p = 1; p <= 10000; p++) {
    for (i = 1; i <= 100; i++) {
      print "function p" p "." i "\npush 1\nadd"
      if (i < 100) print "call p" p "." i + 1
    }
  }
}' > app.asm

"$PROGRAM" assemble app.asm -o app
"$PROGRAM" split app screens -o out --allowance 20000 > report

# The report's total is that of the files, and no screen is over the allowance.
bytes=$(($(cat out/*.chunk | wc -c)))
grep -q "^The first download is 18 bytes, of $bytes in " report
awk '/^s[0-9]/ { seen++; unused += $5; if ($5 > 20000) over = 1 }
  END { exit over || seen != 199 || unused == 0 }' report

# A screen that's opened by itself fetches just what the report says.
"$PROGRAM" run out s7 > actual
awk '$1 == "s7" { print "[s7: fetched " $3 " bytes]"; print 142800 }' report | diff - actual

"$PROGRAM" run out home s200 s2 s3 > visit
grep -v fetched visit > actual
printf '0\n5000\n505000\n838300\n' | diff - actual

# The same input gives the same files, and they replace the earlier ones.
ls out > before
"$PROGRAM" split app screens -o out --allowance 20000 | diff - report
ls out | diff - before

# So does the module from a pipe.
cat app | "$PROGRAM" split /dev/stdin screens -o piped --allowance 20000 | diff - report
diff -r out piped

# With room to merge, every screen comes down to the target, from up to 2,838 requests.
"$PROGRAM" split app screens -o few --min-chunk 0 --allowance 100000000 --max-requests 6 > reduced
grep -qx "Most requests after the first download: 6, for s[0-9]*\." reduced
awk '/^s[0-9]/ { seen++; if ($2 > 7) over = 1 } END { exit over || seen != 199 }' reduced
"$PROGRAM" run few home s200 s2 s3 > visit
grep -v fetched visit | diff - actual

# With less room, the target is missed. Requests are still saved, and no screen gains one.
"$PROGRAM" split app screens -o few --min-chunk 0 > unmerged
"$PROGRAM" split app screens -o few --min-chunk 0 --allowance 20000 --max-requests 6 > reduced
awk '!/^s[0-9]/ { next }
  FILENAME == "unmerged" { had[$1] = $2; next }
  { seen++; saved += had[$1] - $2; if ($2 > had[$1] || $5 > 20000) over = 1 }
  END { exit over || seen != 199 || saved == 0 }' unmerged reduced
