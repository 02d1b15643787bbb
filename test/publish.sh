#!/bin/sh
# Runs README.md's commands for publishing, as they're shown, while a visit is under way.
set -eu

# Each block in parentheses becomes a script: 1.sh publishes, and 2.sh removes the old chunks.
awk '/^    \($/ { blocks++; inside = 1 } inside { print > (blocks ".sh") } /^    \)$/ { inside = 0 }' \
  "$(dirname "$0")/../README.md"

# The first screen prints more than a pipe holds, so it can't get to its later call until it's read.
split_with() {
  cat > app.asm <<END
function home
  push 100000
again:
  dup
  print
  push 1
  subtract
  dup
  jump_if_zero done
  jump again
done:
  call_later next
function next
  ref words
  print
text words "$1"
END
  "$PROGRAM" assemble app.asm -o app
  "$PROGRAM" split app screens -o tmp/site > report
}

mkdir tmp
printf 'home: home\nnext: next\n' > screens
split_with old
sh 1.sh

"$PROGRAM" run tmp/served home | {
  read -r _
  split_with new
  sh 1.sh
  tail -n 1 > under_way
}
echo old | diff - under_way
test "$("$PROGRAM" run tmp/served home | tail -n 1)" = new

sh 2.sh
diff -r tmp/site tmp/served

# A publish that fails leaves the list alone, and with no list, no chunk is removed.
cp tmp/served/loading.json list
split_with newer
ln -s missing tmp/site/0-0.chunk
if sh 1.sh 2> errors; then exit 1; fi
cmp list tmp/served/loading.json

rm tmp/served/loading.json
ls tmp/served > before
if sh 2.sh 2> errors; then exit 1; fi
ls tmp/served | diff before -
