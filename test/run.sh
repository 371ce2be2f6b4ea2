#!/bin/sh
# Runs the built program, $PROGRAM, in an empty folder, and counts the tiles in its pictures.
set -eu

# Lists the color in the middle of every cell of the twelve walls, other than windows, in order of
# color. The measurements are those of src/layout.stet, and the PPM header has 17 bytes.
census() {
  od -An -v -tx1 -w3840 -j17 "$1" | awk '
    NR > 104 && NR <= 896 && (NR - 105) % 132 < 120 && (NR - 105) % 132 % 10 == 4 {
      row = int((NR - 105) % 132 / 10)
      for (column = 0; column < 32; column++) {
        if (row >= 3 && row <= 8 && column >= 13 && column <= 18) continue
        west = 3 * (22 + 10 * column)
        east = 3 * (1256 - 10 * column)
        print $(west + 1) $(west + 2) $(west + 3)
        print $(east + 1) $(east + 2) $(east + 3)
      }
    }' | sort
}

"$PROGRAM" > story
test "$(ls frames | wc -l)" -eq 31
grep -q ' falls for ' story

# The last frame has exactly the tiles of the first. Bare plaster is e0d2b5.
census frames/frame-0000.ppm > first
census frames/frame-0030.ppm > last
test "$(grep -vc e0d2b5 first)" -eq 3840
cmp first last

# The story and the last frame don't depend on how many frames are taken.
"$PROGRAM" --frames 1 --out alone > story-alone
cmp story story-alone
cmp frames/frame-0030.ppm alone/frame-0000.ppm

# No tile goes missing in ten years either.
"$PROGRAM" --days 3650 --frames 1 --seed -5 --out decade > story-decade
census decade/frame-0000.ppm > last
cmp first last

# These checksums pin down all that the usual plan prints: for seed 1, for ten years of seed -5, and
# for seeds 2 to 21. Any change to what people do, or to the order of the random draws, shows here.
for seed in $(seq 2 21); do "$PROGRAM" --seed "$seed" --frames 1 --out alone; done > stories
test "$(cksum < story)" = "214260766 2442"
test "$(cksum < story-decade)" = "2168676035 19453"
test "$(cksum < stories)" = "4207466655 51138"

# With a pigeon, the residents leave jams to it. This checksum pins down twenty such summers, on two
# short loops that jam easily. It covers all that they print but how each romance began.
for stops in 'Ada Bruno Cleo' 'Ada Gilda'; do
  printf 'loop %s\npigeons 1\n' "$stops" > short
  for seed in $(seq 1 10); do "$PROGRAM" --plan short --seed "$seed" --days 400 --frames 1 --out alone; done
done > stories
test "$(sed 's/ It began when .*//' stories | cksum)" = "463220477 28127"

# No tile goes missing under the largest plan: every pulley, as much washing as may be, and six pigeons.
for _ in 1 2 3; do
  printf '%s\n' 'loop Ada Bruno Cleo Dario Elio Fede' 'washing dress 0' 'washing shirt 1' 'washing dress 80'
  printf '%s\n' 'loop Nonna Gilda Uncle Ines Lupe Milo' 'washing sheet 80' 'washing socks 9' 'washing underpants 0'
done > largest
echo 'pigeons 6' >> largest
"$PROGRAM" --plan largest --days 3650 --frames 1 --out planned > story-planned
census planned/frame-0000.ppm > last
cmp first last

# Given back as a plan, what --show-plan prints tells the same story.
"$PROGRAM" --plan largest --show-plan > shown
"$PROGRAM" --plan shown --days 3650 --frames 1 --out alone > story-shown
cmp story-planned story-shown
cmp planned/frame-0000.ppm alone/frame-0000.ppm

# Nor does a tile go missing when someone keeps that plan's leftovers.
echo 'leftovers Ada' >> largest
"$PROGRAM" --plan largest --days 3650 --frames 1 --out kept > story-kept
census kept/frame-0000.ppm > last
cmp first last
test "$(cksum < story-kept)" != "$(cksum < story-planned)"
