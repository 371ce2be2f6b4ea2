# Notes

## Open questions
- The brief says that every balcony has its own color, and also that the grandmother ends up with
  "everybody's pink". So each wall has its own color and one pink heart, in its own shade of pink.
- The brief says that whoever receives a tile replies, and also that the grandmother only wanted to
  dry her sheets. So she replies like anyone else, but she never writes first.

## Rules that must always hold
1. No tile is ever made, destroyed or copied.
2. Everything pegged to one loop moves together, and its two strands run opposite ways.
3. A note is a tile from its sender's own wall.
4. Whoever receives a tile cements it in the gap nearest their window, grows fonder of the person
   they suppose sent it, and owes that person a reply.
5. The last frame is a true record: it shows every tile, in the wall where it ended up.
6. A seed always tells the same story, however many frames are taken of it.
