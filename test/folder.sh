#!/bin/sh
# Takes the frames' folder away from a run of the built program, $PROGRAM, and makes another film in
# its place.
set -eu

"$PROGRAM" --days 3650 --frames 5 --out long > story
"$PROGRAM" --seed 2 --frames 5 --out short > story

# The long run is held after its first frame, while the command and the short run go ahead.
interrupt() {
  "$PROGRAM" --days 3650 --frames 5 > story 2> complaint &
  long_run=$!
  until test -e frames/frame-0000.ppm; do
    kill -0 "$long_run"
    sleep 0.01
  done

  kill -STOP "$long_run"
  "$@" && "$PROGRAM" --seed 2 --frames 5 > story-short && short_status=0 || short_status=$?
  kill -CONT "$long_run"
  wait "$long_run" && status=0 || status=$?
  test "$short_status" -eq 0
  diff -rq short frames
  rm -r frames
}

interrupt mv frames old
test "$status" -eq 0
diff -rq long old

interrupt rm -r frames
test "$status" -eq 1
grep -q 'removed during the run' complaint

# A linked folder works, and a run stays with it if the link is taken away.
mkdir linked
ln -s linked frames
interrupt rm frames
test "$status" -eq 0
diff -rq long linked

# A frame that links to another file in the folder is replaced, and that file is left alone.
echo mine > linked/kept
ln -sf kept linked/frame-0000.ppm
"$PROGRAM" --seed 2 --frames 5 --out linked > story
cmp short/frame-0000.ppm linked/frame-0000.ppm
test "$(cat linked/kept)" = mine
