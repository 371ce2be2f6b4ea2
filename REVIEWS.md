# Reviews

## 2027-01-07, of 27cb894

### Bug: with `pigeons 0`, a loop can jam for good, and the replies that are owed never go out
With this plan in yard.txt, run `laundry --plan yard.txt --seed 3`.

    loop Ada Bruno Cleo
    pigeons 0

- **The right answer:** the loop keeps moving while someone on it owes a reply. SPEC.md says that
  whoever receives a tile replies, and that faithful couples slowly exchange wall colors. NOTES.md
  excuses the replies that are still owed at the end, but these would never go in any summer.
- **What it did:** from day 28 of 60, nothing is pegged, hauled or delivered until the last evening,
  though Ada owes Bruno three replies and they share the loop. Half of the film shows the same 18
  green tiles hanging still. `--days 28`, `--days 60` and `--days 3650` all print the same text, with
  "275 delivered". It exits with 0, and says nothing of it. Seed 1 delivers 578 in 60 days.
- **How often:** that plan jammed within 150 days on 32 of the seeds from 1 to 40, and within 50 days
  on 3. `loop Ada Gilda` with `pigeons 0` and `--seed 33` jams on day 5. Of 394 random plans with no
  pigeons, 51 left someone on a loop unable to reply for good, 33 of them by day 50. None of the 606
  with pigeons did, nor did the usual loops.
- A mend will change what such plans print, which rule 12 of NOTES.md forbids as it's worded.

### For the owner to decide
These look deliberate, but could surprise a user. I saw each one.
- **A stopped run loses the film that was there.** After a finished run, `laundry --seed 2 | head -1`
  left 4 new frames and none of the old 31.
- **A shorter film is refused.** `--frames 2` after `--frames 3` exits with 1. NOTES.md says so, but
  README.md says only that a run replaces the film in its folder.
- **A keeper can get nothing, without a warning.** With `loop Ada Bruno` and `pigeons 0`, adding
  `leftovers Cleo` changes nothing that's printed. This is an open question in NOTES.md.
- **A small courtyard can run out of notes.** With `loop Ada Bruno` and `pigeons 6`, seed 1 delivers
  nothing after day 47, even in ten years. No reply is owed: nobody writes first once their wall has
  44 gaps, a rule that neither README.md nor NOTES.md gives.
- **A caption stays until there's news.** In the bug's film, day 59 still says "Summer begins."

### What else I tried, and found right
- All 16 given cases, and 600 random plans, each with and without a keeper, for 1 to 365 days and
  with the extreme seeds. No run panicked. The last frame had just the tiles of the first, the account
  added up and matched each wall's count, and no tile left its chain without pigeons. A keeper changed
  no earlier frame or gossip, and the number of frames changed no text.
- Plans with a byte-order mark, CR LF, odd spaces, control characters, bad UTF-8, huge numbers and bad
  `leftovers` lines. Plans that were empty, linked, inside the frames' folder or piped from
  `--show-plan`.
- A linked folder, and a link, a folder or a pipe in a frame's place. Three runs at once, killed runs,
  and a full standard output. I didn't try a power cut.
- A hundred years, which took 10 s, and 400 frames, which took 6 s.

## 2027-01-07, of f6f41c6

The code is as it was for the review above, so its bug is still there. I looked where it didn't.

### Bug: if the folder is removed or renamed during a run, that run saves over the next film
Start a long run, clear its folder away, and make another film. The last two commands are on one
line, so that the folder is back before the long run's next frame.

    laundry --days 36500 > long.txt &
    sleep 2
    mv frames old; laundry --seed 2 > short.txt
    wait

- **The right answer:** `frames` has one film. Rule 8 of NOTES.md says that a folder never has the
  frames of two films, and README.md says so "even if ... two runs share it". Either the long run
  stops with an error, or it keeps out of the new folder.
- **What it did:** both runs exited with 0, and neither warned. `frames` had all 31 names, but frames
  0 to 5 were of seed 2's 60 days, and frames 6 to 30 were of seed 1's hundred years. So 25 frames of
  the finished film were lost, and its last frame is no record of the account in short.txt.
- **How often:** 6 times in 6, three with `mv frames old` and three with `rm -r frames`. It also
  happens with `--days 3650` and `sleep 0.3`. If the folder is left in place, the second run waits,
  and its film is whole.

### For the owner to decide
I saw each one.
- **Washing can hide a name.** With `loop Uncle Ines` and `washing underpants 0`, the last frame shows
  only the U of Uncle's name. NOTES.md lets washing cover a pulley, a face or another garment, and
  doesn't mention names.
- **Nonna "only wanted to dry her sheets" when none is out.** With `loop Nonna Ines` and
  `loop Ada Bruno`, day 2's gossip says so, though the opening caption leaves the sheets out.
- **A plan whose lines end with CR alone can be skipped whole.** If it begins with a comment, it's all
  one comment, and the usual plan is used without a warning. NOTES.md allows only LF and CR LF.
- **A run that can't save loses the film that was there.** With files limited to 1 MB, it exited with
  1 and left the folder empty. The review above saw the same of a stopped run.

### What else I tried, and found right
- **Older builds.** 400 random plans printed and painted just what 452cd94 does, from before
  `leftovers` (rule 12). With no plan, 300 more seeds printed what 3257707 does, from before plans.
- **The gossip,** on those 400 plans, with and without a keeper. Following each "falls for" from the
  plan's sweethearts gave the account's "Loves" column, and every line fits in a caption.
- **The pictures.** In 400 more plans, each sweetheart in the account had their color in the last
  frame's thought bubble, and that frame had just the first one's tiles. In 12 plans with six pigeons,
  filmed at every third tick of a day, no pigeon or garment covered the middle of a tile in a wall. I
  also looked at frames with steep, crossing ropes and washing at the pulleys.
- **The story,** on 1,000 usual summers. Nonna always ended with the most pink, 111 to 189 tiles. Each
  of the faithful had at least 119 of their partner's, and Dario kept at most 12 of his own red.
- **Options:** `-`, an empty name or a folder as the plan, `-` or a file as the folder, folders with
  odd names, zero days or frames, and a closed standard output.
