# Notes

## Open questions
None.

## Rules that must always hold
These hold with no plan, and for every plan that's accepted.
1. No tile is ever made, destroyed or copied.
2. Everything pegged to one loop moves together, and its two strands run opposite ways.
3. A note is a tile from its sender's own wall.
4. Whoever receives a tile cements it in the gap nearest their window, grows fonder of the person
   they suppose sent it, and owes that person a reply.
5. The last frame is a true record: it shows every tile, in the wall where it ended up.
6. Nobody is given a note that they sent themselves.
7. A seed and a plan always tell the same story, however many frames are taken of it.
8. A folder never has the frames of two films. A run never saves or removes anything in a folder that
   has taken the place of the one that it began with.
9. With no pigeons, a tile only ever reaches walls that a chain of loops joins to its first wall.
10. Until the last evening, a summer goes exactly as it would without `leftovers`.
11. Someone on a loop who has a note to send gets it sent, if the summer is long enough.
12. Every "It began when" names both people in the romance.
13. A garment hangs from its rope, never covers a wall, and is as easy to recognize on a steep rope as
    on the usual ones.

## Other rules

### Love notes
- "Nearest the window" is measured in an oval. Of two gaps, the nearer has the lower 2c² + 5r², where
  it's c columns and r rows from the window's edge. So three columns out is nearer than two rows up.
- Replies go out before any unprompted note. Those still owed at the end aren't sent.
- If no loop joins two people, a note is sent to the balcony nearest its addressee, where it counts
  as going to the wrong one.
- Notes are taken off a loop only when it stops, by anyone within reach. Someone whose wall is full
  leaves a tile on the loop. So do the faithful, if it's neither theirs nor their partner's, unless
  their wall has become bare enough to need patching.
- The washing that "came with" a note is the nearest garment within five pegs, on either strand. If
  that's the receiver's own, it's no clue.
- A pigeon takes a stolen note to any balcony but its sender's, even to someone on no loop. One that
  it still has on the last evening counts as delivered by pigeon.
- To clear a jam when there are no pigeons, a writer hauls over the nearest bare peg, unless they
  already have a turn on that loop. If a haul ends with no bare peg on the loop, the note that was
  hauled goes to whoever on it is nearest the addressee and has room. If there's nobody, it's handed
  out like a last note, with no keeper.
- The last notes, those still out on the last evening, are handed out one at a time: first from the
  beaks, then loop by loop, in the order of the pegs. Each counts like any other delivery. It goes to
  the keeper of the leftovers if they may have it, whatever their temperament, and there's no warning
  if they get nothing. Otherwise it goes to whoever is nearest its addressee and has room, which is
  usually the addressee. For a note on a loop, only those whom a chain of loops joins to its sender
  are considered, unless none of them can take it.

### Plans
- A plan's words are case-sensitive, and any Unicode white space separates them. Its numbers are
  plain digits, with no sign. Bytes that aren't UTF-8 are a mistake on their line, unless it's a
  comment.
- A plan may rig the same loop twice, or hang the same kind of garment twice. Someone who's recast
  with no second name starts with no sweetheart.
- A plan that's mistaken or unreadable stops the run before anything is printed, made or removed.

### Gossip
- A romance is traced to the first tile that either of the two supposed was from the other. If it was
  put down to the wrong sender, the gossip says "mistook", even if it went astray or came by pigeon.
- Nonna's count of pink tiles counts one again when it comes back to her. She "only wanted to dry her
  sheets" even if none is out.
- The opening caption is "Ada loves Bruno, Lupe loves Milo, and Nonna has sheets to dry." if those two
  start with those sweethearts and a sheet is out. Otherwise it's "Summer begins." A caption stays
  until there's news.

### Frames
- Frames are evenly spaced from the morning of `--from-day` to the end, and a lone frame shows the
  end. The gossip covers the whole summer either way.
- Each wall's heart has its own shade of pink.
- Someone may haul two loops at once. The picture has their hands on the first.
- Before the last frame, a tile that's out of its wall can be hidden by a pigeon or by another note.
- Every garment starts at its sunny spot, and is hauled back there, on either strand, for the last
  frame.
- A garment hangs level, from a hanger, where its rope would stretch it more than its owner's usual
  loops do. That's between balconies over one storey apart for the sheet and the dress, and at a slope
  of over three storeys for the rest, or two for the socks if the rope falls toward the east.
- Washing may cover a pulley, a face, a name or another garment, even in the last frame. It can also
  hide a thought bubble as it passes, unless some sunny spot is within two spots of a pulley. Then
  the bubbles are painted in front of the washing.
