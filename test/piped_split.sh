#!/bin/sh
# Pipes a small app into `split`, as a build script would. A simulated machine has no /dev/stdin.
set -eu

# Takes an exit code, a message, and the arguments of a split that has to give just those.
expect_refusal() {
  expected="$1 chunker: $2"
  shift 2
  code=0
  "$PROGRAM" split "$@" > report 2> errors || code=$?
  echo "$code $(cat errors)" > actual
  echo "$expected" | diff - actual
  test ! -s report
}

cat > app.asm <<END
function home
  ref hello
  print
text hello "Welcome"
function pay
  push 5
  print
END
"$PROGRAM" assemble app.asm -o app
printf 'home: home\npay: pay\n' > screens.txt
printf 'pay: pay\nhome: home\n' > pay_first.txt

cat screens.txt | "$PROGRAM" split app /dev/stdin -o site > report
diff - report <<END
The first download is 27 bytes, of 45 in 2 chunks.

screen  chunks  bytes  after first  unused
home         1     27            0       0
pay          2     45           18       0
END
"$PROGRAM" run site home pay > visit
printf '[home: fetched 27 bytes]\nWelcome\n[pay: fetched 18 bytes]\n5\n' | diff - visit

cat app | "$PROGRAM" split /dev/stdin pay_first.txt -o site > report
diff - report <<END
The first download is 18 bytes, of 45 in 2 chunks.

screen  chunks  bytes  after first  unused
pay          1     18            0       0
home         2     45           27       0
END

mkdir held mine
cp screens.txt held
echo 'Keep this.' > mine/notes.txt
cat app | expect_refusal 1 "held: won't replace a folder that holds an input" \
  /dev/stdin held/screens.txt -o held
cat screens.txt | expect_refusal 1 "mine: won't replace a folder that holds notes.txt" \
  app /dev/stdin -o mine
expect_refusal 2 '"absent.txt": no such file or folder' app absent.txt -o site

"$PROGRAM" run site pay home > visit
printf '[pay: fetched 18 bytes]\n5\n[home: fetched 27 bytes]\nWelcome\n' | diff - visit
