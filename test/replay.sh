#!/bin/sh
# Replays traces with the built program: large ones, open ones, and ones from pipes.
set -eu

expect_exit() {
  expected=$1
  shift
  code=0
  "$@" 2> log || code=$?
  [ "$code" = "$expected" ] || { echo "$*: exited with $code: $(tail -n 3 log)" >&2; exit 1; }
}

# Two million events on 1,000 lines. Each group of five delivers two edges and loses one.
awk 'BEGIN {
  split("mask edge edge unmask edge", actions)
  for (t = 0; t < 2000000; t++) print t, actions[t % 5 + 1], int(t / 5) % 1000
}' > large
expect_exit 1 "$PROGRAM" replay large > first
[ "$(grep -c '"msg":"edge lost"' log)" = 400000 ]
export LOG_LEVEL=error
expect_exit 1 "$PROGRAM" replay large > second
[ ! -s log ]
cmp first second
[ "$(grep -c 'lost edge on line' first)" = 400000 ]
[ "$(tail -n 1 first)" = '  total: edges 1200000, delivered 800000, pending 0, lost 400000' ]

# Each line has 400 spans that tie, and they account for its losses however many are listed.
for worst in 0 3 400 18446744073709551615; do
  expect_exit 1 "$PROGRAM" replay --worst $worst large > detailed
  [ "$(grep -v '^    ' detailed)" = "$(grep -v 'lost edge' first)" ]
  [ "$(awk '/^    masked/ { n += $9 } /^    not listed/ { n += $6 } END { print n }' detailed)" = 400000 ]
done
[ "$(grep -c '^    masked' detailed)" = 400000 ]

# --from 0 only adds its row.
expect_exit 1 "$PROGRAM" replay --from 0 large > later
sed '1a\  from 0' first | cmp - later

# This T falls between an edge that fills a latch and the one that's lost behind it.
LOG_LEVEL=warn expect_exit 1 "$PROGRAM" replay large --from 1000002 > later
[ "$(grep -c '"msg":"edge lost"' log)" = 200000 ]
[ "$(grep 'lost edge' later)" = "$(grep 'lost edge' first | tail -n 200000)" ]
[ "$(tail -n 1 later)" = '  total: edges 599999, delivered 399999, pending 0, lost 200000' ]
expect_exit 0 "$PROGRAM" replay large --from 1999998 > later

# Half a million spans of one line, with mixed losses and lengths, are ranked as sort(1) ranks them.
awk 'BEGIN {
  for (span = 0; span < 500000; span++) {
    start = span * 1000; lost = span % 3 + 1; length_ = span * 31 % 997
    print start, "mask 1"
    for (edge = 0; edge <= lost; edge++) print start, "edge 1"
    print start + length_, "unmask 1"
    print lost, length_, start > "spans"
  }
}' > one_line
expect_exit 1 "$PROGRAM" replay one_line --worst 499999 > detailed
awk '/^    masked/ { print $2 }' detailed > ranked
sort -k1,1nr -k2,2nr -k3,3n spans | cut -d ' ' -f 3 | sed '$d' | cmp - ranked
grep -qx '    not listed: spans 1, lost 1' detailed

# A report that can't be written mustn't look like a result.
expect_exit 2 "$PROGRAM" replay large > /dev/full
expect_exit 2 "$PROGRAM" replay --worst 400 large > /dev/full

# This takes no room on the disk, and wouldn't fit in memory.
truncate -s 100G reserved
expect_exit 2 "$PROGRAM" replay reserved > report
rm reserved
grep -q 'not replayed: row 1: it has a NUL' report

echo '1 edge 1' | expect_exit 0 "$PROGRAM" replay /dev/stdin > report
grep -q 'total: edges 1, delivered 1' report

printf '1 mask 6\n2 service 6\n3 edge 6\n' | expect_exit 0 "$PROGRAM" replay /dev/stdin > report
cmp report - <<END
trace /dev/stdin
  line 6: edges 1, delivered 0, pending 1, lost 0; services 1, ends masked
  total: edges 1, delivered 0, pending 1, lost 0
END

expect_exit 1 "$PROGRAM" replay /dev/stdin < large > report
[ "$(tail -n 1 report)" = "$(tail -n 1 first)" ]

# A pause in the middle of a row isn't the end of the trace.
{ printf '1 edge 1\n2 ed'; sleep 0.3; echo 'ge 1'; } | expect_exit 0 "$PROGRAM" replay /dev/stdin > report
grep -q 'total: edges 2, delivered 2' report

# A pipe whose writer dies in the middle of a row isn't a finished trace.
printf '1 mask 31\n2 edge 31\n3 edge 3' | expect_exit 2 "$PROGRAM" replay /dev/stdin > report
grep -q "not replayed: row 3: it doesn't end with a newline" report

expect_open() {
  expect_exit 2 "$PROGRAM" replay "$1" > report
  [ ! -s report ]
  grep -q '"level":"error".*open for writing' log
}

expect_loss() {
  expect_exit 1 "$PROGRAM" replay "$1" > report
  grep -q 'lost edge on line 3 at 3' report
  [ "$(grep -cv '"msg":"edge lost"' log)" = 0 ]
}

# A capture that's still running gets no report, under any of its names.
unset LOG_LEVEL
mkdir runs links
exec 3> runs/running
ln runs/running hard
ln -s ../runs/running links/latest
ln -s links/latest link_to_link
ln -s runs linked_folder
names="runs/running hard links/latest link_to_link linked_folder/running $PWD/links/latest"
for name in $names; do expect_open "$name"; done
printf '1 mask 3\n2 edge 3\n' >&3
for name in $names; do expect_open "$name"; done
echo '3 edge 3' >&3
exec 3>&-
for name in $names; do expect_loss "$name"; done

# A named pipe is open for writing too, and a descriptor's file may have no name to ask about.
mkfifo pipe
cat hard > pipe &
expect_loss pipe
expect_loss /dev/stdin < hard
expect_loss /dev/fd/3 3< hard
{ rm hard runs/running; expect_loss /dev/stdin; } < hard
