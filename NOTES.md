# Notes

## Open questions
- The brief says that every balcony has its own color, and also that the grandmother ends up with
  "everybody's pink". So each wall has its own color and one pink heart, in its own shade of pink.
- The brief says that whoever receives a tile replies, and also that the grandmother only wanted to
  dry her sheets. So she replies like anyone else, but she never writes first.
- Should every reply be sent? A default summer ends with about 110 still owed, beside some 2,900
  deliveries. Each reply would earn another, so the alternative is last notes that need no answer.
- Should people be able to write to someone who's on none of their loops? About 1.5% of notes are
  such, and go to the nearest balcony instead, where they count as going to the wrong one. The
  alternative is to pass them on from loop to loop.
- Should a person be able to haul two loops at once? Someone does in about 7% of ticks, and the
  picture has their hands on just one. Making them take turns would change every seed's story.
- Should "Nonna has had 325 pink tiles" count a tile again when it comes back to her? It does, so
  after a couple of years it passes the 324 that exist. It could count those in her wall instead.
- Is "beside their window" rightly an oval, and may a pigeon or a note hide a loose tile before the
  last frame? Both are so, as below. The alternatives are a circle, and drawing such tiles aside.

## Rules that must always hold
1. No tile is ever made, destroyed or copied.
2. Everything pegged to one loop moves together, and its two strands run opposite ways.
3. A note is a tile from its sender's own wall.
4. Whoever receives a tile cements it in the gap nearest their window, grows fonder of the person
   they suppose sent it, and owes that person a reply.
5. The last frame is a true record: it shows every tile, in the wall where it ended up.
6. Nobody is given a note that they sent themselves.
7. A seed always tells the same story, however many frames are taken of it.
8. A folder never has the frames of two films.

## Other rules
- "Nearest the window" is measured in an oval. Of two gaps, the nearer has the lower 2c² + 5r², where
  it's c columns and r rows from the window's edge. So three columns out is nearer than two rows up.
- Notes are taken off a loop only when it stops, by anyone within reach other than their sender.
- The washing that "came with" a note is the nearest garment within five pegs, on either strand. If
  that's the receiver's own, it's no clue.
- A pigeon takes a stolen note to any balcony but its sender's. One that it still has on the last
  evening counts as delivered by pigeon.
- Someone whose wall is full leaves a tile on the line. So do the faithful, if it's neither theirs
  nor their partner's, unless their wall has become bare enough to need patching.
- Replies go out oldest first, and before any unprompted note. Those still owed at the end aren't sent.
- If no loop joins two people, a note is sent to the balcony nearest its addressee.
- On the last evening, a note that's still out is handed to its addressee, or if their wall is full,
  to the nearest neighbor with room, other than its sender. The washing is then hauled back into the
  sun.
- Before the last frame, a tile that's out of its wall can be hidden by a pigeon or by another note.
- Frames are evenly spaced from the morning of `--from-day` to the end, and a lone frame shows the
  end. The gossip covers the whole summer either way.
- A run begins by removing the frames that it's going to replace. If the folder has any that wouldn't
  be replaced, or that are read-only, nothing is removed or saved.
- A run waits for any other that's using its folder, and then replaces that one's film.
- A run that's stopped, even by `| head`, leaves just its first few frames. Only a finished film has
  a frame that says "The end". After a power cut, frames may be damaged, so run it again.
