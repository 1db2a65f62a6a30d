#!/bin/sh
# Wherever its outputs and its report are sent, a run that succeeds delivers each of them whole and
# by itself, and one that's refused delivers nothing.
set -e

printf 'v -1 -1 0\nv 9 -1 0\nv -1 9 0\nf 1 2 3\n' > scan.obj
printf 'v 0 0 1\nv 4 0 1\nv 0 4 1\nf 1 2 3\n' > cage.obj
ln -s /dev/stdout link
"$PROGRAM" encode scan.obj cage.obj -t 0.5 --out out.wanted --map map.wanted > report.wanted

# Sends the output $option to $1, and the other one to a file.
encode() {
  other=$(test $option = out && echo map || echo out)
  rm -f other
  code=0
  "$PROGRAM" encode scan.obj cage.obj -t 0.5 --$option "$1" --$other other || code=$?
  echo $code > code
}

# The output went to the file $1, and the report to $2.
check_delivered() {
  test "$(cat code)" = 0 && cmp $option.wanted "$1" && cmp report.wanted "$2"
}

check_refused() {
  test "$(cat code)" = 2 && test ! -s "$1" && test ! -e other && return
  echo "--$option $name shared a stream with the report" >&2
  exit 1
}

for option in out map; do
  for name in /dev/stdout /dev/fd/1 link /dev/fd/3; do
    encode $name > both 3>&1 2> error
    check_refused both
    encode $name 3>&1 2> error | cat > both
    check_refused both
  done

  name=both
  encode both > both 2> error
  check_refused both

  encode /dev/fd/3 3>&1 > report | cat > piped
  check_delivered piped report
  encode saved | cat > report
  check_delivered saved report

  # It's no mistake to throw both away.
  encode /dev/null > /dev/null
  test "$(cat code)" = 0
done
