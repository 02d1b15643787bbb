#!/usr/bin/env bash
# However an input is supplied, a command does just what it does with an ordinary file. This tries
# every way with every input, and for a split, with every kind of output folder.
set -eu

# Each way takes a file and a command, and supplies the file where the command says INPUT.
run() { "$PROGRAM" ${2/INPUT/$1} > stdout 2> stderr; }
by_name() { run "$1" "$2"; }
by_redirect() { run /dev/stdin "$2" < "$1"; }
by_descriptor() { run /dev/fd/3 "$2" 3< "$1"; }
by_pipe() { cat "$1" | run /dev/stdin "$2"; }
by_slow_pipe() { { head -c 9 "$1"; sleep 0.1; tail -c +10 "$1"; } | run /dev/stdin "$2"; }
by_substitution() { run <(cat "$1") "$2"; }
by_here_string() { run /dev/stdin "$2" <<< "$(cat "$1")"; }
by_deleted_file() { cp "$1" gone; { rm gone; run /dev/stdin "$2"; } < gone; }

# Runs a command in a copy of start/, and leaves its output and its exit code there too.
record() {
  local place=$1 way=$2 file=$3 command=$4 code=0
  rm -rf "$place"
  cp -R start "$place"
  (cd "$place" && "$way" "$file" "$command") || code=$?
  echo "$code" > "$place/code"
}

# Takes the exit code and the error that a command gives for a file by name, and the other ways
# that have to match it. A command that fails may change no file.
check() {
  local code=$1 error=$2 file=$3 command=$4 way
  shift 4
  record expected by_name "$file" "$command"
  diff <(echo "$code $error") <(echo "$(cat expected/code) $(cat expected/stderr)")
  if [ "$code" != 0 ]; then diff -r -x code -x stdout -x stderr start expected; fi
  for way in "$@"; do
    record actual "$way" "$file" "$command"
    if ! diff -r expected actual > /dev/null; then
      echo "$command, with $file $way: exit $(cat actual/code) $(cat actual/stderr)"
      failures=$((failures + 1))
    fi
  done
}

# The inputs are over 100 KB each. That's more than a pipe holds, and is where bash changes from a
# pipe to a deleted file for `<<<`. Only `few` is small.
mkdir start start/empty start/mine start/held
(
  cd start
  awk 'BEGIN {
    printf "function home\nref long\nprint\ntext long \"" > "source"
    for (n = 0; n < 11000; n++) printf "%10d", n > "source"
    print "\"\nfunction pay\npush 5\nprint" > "source"
    print "home: home" > "screens"
    for (n = 0; n < 11000; n++) print "# padding" > "screens"
    print "pay: pay" > "screens"
  }'
  printf 'pay: pay\nhome: home\n' > few
  echo 'all: home pay' > one
  "$PROGRAM" assemble source -o app
  "$PROGRAM" split app one -o earlier > report
  cp earlier/0-*.chunk chunk
  cp app screens few held
  echo 'Keep this.' > mine/notes.txt
)

failures=0
in_place="by_redirect by_descriptor"
for_bytes="$in_place by_pipe by_slow_pipe by_substitution by_deleted_file"
for_text="$for_bytes by_here_string"

# Takes one input of a split, the operands with the other in each of three places, and the ways.
check_split() {
  local file=$1 outside=$2 held=$3 absent=$4 ways=$5 out
  local refusal="won't replace a folder that holds"
  for out in new empty earlier; do check 0 "" "$file" "split $outside -o $out" $ways; done
  check 1 "chunker: mine: $refusal notes.txt" "$file" "split $outside -o mine" $ways
  check 1 "chunker: held: $refusal an input" "$file" "split $held -o held" $ways
  check 1 "chunker: held: $refusal an input" "held/$file" "split $outside -o held" $in_place
  check 2 'chunker: "absent": no such file or folder' "$file" "split $absent -o earlier" $ways
}

check_split app "INPUT screens" "INPUT held/screens" "INPUT absent" "$for_bytes"
for file in screens few; do
  check_split "$file" "app INPUT" "held/app INPUT" "absent INPUT" "$for_text"
done
check 0 "" source "assemble INPUT -o new" $for_text
check 0 "" chunk "show INPUT" $for_bytes

# Both inputs can be pipes at once.
"$PROGRAM" split <(cat start/app) <(cat start/one) -o both | diff start/report -
diff -r start/earlier both

test "$failures" = 0 || { echo "$failures runs differed"; exit 1; }
