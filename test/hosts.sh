#!/bin/sh
set -e
# Builds the library for C++, and runs the C++ tests and the demo. It runs in the package's folder.

stet build --lib c crossing.stet -o dist/c
(cd dist/c && cc -O2 -DSTET_HIDES_NOTHING -c crossing_rt.c crossing_try.c)

# An export's plain form aborts the process if it stops. So the wrapper has to offer each one by its
# crossing_try_ form, and nothing that a trainer would copy may use a plain one.
exports=$(sed -n 's/^static inline [^ ]* crossing_\([A-Za-z_]*\)(.*/\1/p' dist/c/crossing.h | grep -v '^drop_')
unsafe=
for name in $exports; do
  if grep -qw "crossing_$name" README.md hosts/cpp/* || ! grep -qw "crossing_try_$name" hosts/cpp/intersection.hpp; then
    unsafe="$unsafe $name"
  fi
done

if [ -n "$unsafe" ]; then
  echo "These exports can abort a caller:$unsafe"
  exit 1
fi

compile() {
  c++ -std=c++20 -O2 -Wall -Wextra -Werror -isystem dist/c -Ihosts/cpp "$1" \
    dist/c/*.o dist/c/libcrossing.a -pthread -o "dist/$(basename "$1" .cpp)"
}

compile hosts/cpp/tests.cpp
dist/tests

# README.md's example runs as it's shown.
sed -n '/^```cpp$/,/^```$/p' README.md | grep -v '^```' > dist/lesson.cpp
compile dist/lesson.cpp
test "$(dist/lesson)" = 'A good moment.'

compile hosts/cpp/trainer.cpp
dist/trainer 1 38 | grep 'electric car 56 (from the south, turning right), masked by'
dist/trainer 1 41 | grep 'Fault: stepped in front of electric car 56'

# The surge's line leads with its whole sound, which can be audible when no one vehicle is.
dist/trainer 1 38 | grep '^Surge: audible 32.2 s ago. Its first vehicle alone: bus 30 .*, audible 31.9 s ago$'
dist/trainer 2 38 | grep '^Surge: audible 18.8 s ago. Its first vehicle alone: car 48 .*, masked by car 58 '

# No vehicle is named for masking one that was louder.
dist/trainer 7 9 | grep '^Surge: masked by the background and the other traffic together\. '

# A review judges the sounds from before the first step too, so the trainer has to play them.
dist/trainer 1 0 | grep '^   0 s '

# The second lesson has arrows. The learner goes on one, with the surge, and too late for the next.
dist/trainer --arrows 1 58 > dist/on_arrow.txt
grep '^Arrows: north-south green, east-west red$' dist/on_arrow.txt
grep '^Fault: went on the arrow with car 45 (from the south, turning left)$' dist/on_arrow.txt
grep '^The north-south arrow is showing now.$' dist/on_arrow.txt
grep '^False surge: audible 4.7 s ago, with a margin of 14.5 dB$' dist/on_arrow.txt

dist/trainer --arrows 1 70 > dist/with_surge.txt
grep '^Verdict: clear$' dist/with_surge.txt
grep '^Surge: audible 5.5 s ago\. ' dist/with_surge.txt

dist/trainer --arrows 1 78 > dist/late.txt
grep '^Fault: went too long after the surge of car 48 ' dist/late.txt
grep '^The east-west arrow would show after 8.5 s.$' dist/late.txt

# Bad arguments get only the usage, on standard error.
expect_usage() {
  status=0
  dist/trainer "$@" > dist/out.txt 2> dist/err.txt || status=$?
  test "$status" = 2
  test ! -s dist/out.txt
  test "$(cat dist/err.txt)" = 'usage: trainer [--arrows] SEED SECONDS, with SECONDS up to a day'
}

expect_usage 1 86401
expect_usage x 3
