# Reviews

## 2027-01-07, of 27cb894

### Bug: with `pigeons 0`, a loop can jam for good, and the replies that are owed never go out
With this plan in yard.txt, run `laundry --plan yard.txt --seed 3`.

    loop Ada Bruno Cleo
    pigeons 0

- **The right answer:** the loop keeps moving while someone on it owes a reply. SPEC.md says that
  whoever receives a tile replies, and that faithful couples slowly exchange wall colors. NOTES.md
  excuses the replies that are still owed at the end, but these would never go in any summer.
- **What it did:** from day 28 of 60, nothing is pegged, hauled or delivered until the last evening,
  though Ada owes Bruno three replies and they share the loop. Half of the film shows the same 18
  green tiles hanging still. `--days 28`, `--days 60` and `--days 3650` all print the same text, with
  "275 delivered". It exits with 0, and says nothing of it. Seed 1 delivers 578 in 60 days.
- **How often:** that plan jammed within 150 days on 32 of the seeds from 1 to 40, and within 50 days
  on 3. `loop Ada Gilda` with `pigeons 0` and `--seed 33` jams on day 5. Of 394 random plans with no
  pigeons, 51 left someone on a loop unable to reply for good, 33 of them by day 50. None of the 606
  with pigeons did, nor did the usual loops.
- A mend will change what such plans print, which rule 12 of NOTES.md forbids as it's worded.

### For the owner to decide
These look deliberate, but could surprise a user. I saw each one.
- **A stopped run loses the film that was there.** After a finished run, `laundry --seed 2 | head -1`
  left 4 new frames and none of the old 31.
- **A shorter film is refused.** `--frames 2` after `--frames 3` exits with 1. NOTES.md says so, but
  README.md says only that a run replaces the film in its folder.
- **A keeper can get nothing, without a warning.** With `loop Ada Bruno` and `pigeons 0`, adding
  `leftovers Cleo` changes nothing that's printed. This is an open question in NOTES.md.
- **A small courtyard can run out of notes.** With `loop Ada Bruno` and `pigeons 6`, seed 1 delivers
  nothing after day 47, even in ten years. No reply is owed: nobody writes first once their wall has
  44 gaps, a rule that neither README.md nor NOTES.md gives.
- **A caption stays until there's news.** In the bug's film, day 59 still says "Summer begins."

### What else I tried, and found right
- All 16 given cases, and 600 random plans, each with and without a keeper, for 1 to 365 days and
  with the extreme seeds. No run panicked. The last frame had just the tiles of the first, the account
  added up and matched each wall's count, and no tile left its chain without pigeons. A keeper changed
  no earlier frame or gossip, and the number of frames changed no text.
- Plans with a byte-order mark, CR LF, odd spaces, control characters, bad UTF-8, huge numbers and bad
  `leftovers` lines. Plans that were empty, linked, inside the frames' folder or piped from
  `--show-plan`.
- A linked folder, and a link, a folder or a pipe in a frame's place. Three runs at once, killed runs,
  and a full standard output. I didn't try a power cut.
- A hundred years, which took 10 s, and 400 frames, which took 6 s.
