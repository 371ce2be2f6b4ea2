# Notes

## Open questions
None.

## Rules that must always hold
These hold with no plan, and for every plan that's accepted.
1. No tile is ever made, destroyed or copied.
2. Everything pegged to one loop moves together, and its two strands run opposite ways.
3. A note is a tile from its sender's own wall.
4. Whoever receives a tile cements it in the gap nearest their window, grows fonder of the person
   they suppose sent it, and owes that person a reply.
5. The last frame is a true record: it shows every tile, in the wall where it ended up.
6. Nobody is given a note that they sent themselves.
7. A seed and a plan always tell the same story, however many frames are taken of it.
8. A folder never has the frames of two films. A run never saves or removes anything in a folder that
   has taken the place of the one that it began with.
9. With no pigeons, a tile only ever reaches walls that a chain of loops joins to its first wall.
10. With no plan, or the usual one, every seed prints what it did before there were plans, and its
    frames differ from those only in the ropes' colors, except as rule 15 needs.
11. Until the last evening, a summer goes exactly as it would without `leftovers`.
12. A plan without `leftovers` prints and paints exactly what it did before there was that statement,
    except as rules 15 and 16 need, and rule 13 when there are no pigeons.
13. Someone on a loop who has a note to send gets it sent, if the summer is long enough.
14. A summer with pigeons makes exactly the deliveries that it did before there was a rule 13.
15. Every "It began when" names both people in the romance.
16. A garment hangs from its rope, never covers a wall, and is as easy to recognize on a steep rope as
    on the usual ones. On those, it looks as it always has.

## Other rules
- Each wall has its own color and one pink heart, in its own shade of pink.
- Nonna replies like anyone else, but she never writes first. Her count of pink tiles counts one
  again when it comes back to her.
- Someone may haul two loops at once. The picture has their hands on the first.
- "Nearest the window" is measured in an oval. Of two gaps, the nearer has the lower 2c² + 5r², where
  it's c columns and r rows from the window's edge. So three columns out is nearer than two rows up.
- Notes are taken off a loop only when it stops, by anyone within reach other than their sender.
- The washing that "came with" a note is the nearest garment within five pegs, on either strand. If
  that's the receiver's own, it's no clue.
- A pigeon takes a stolen note to any balcony but its sender's. One that it still has on the last
  evening counts as delivered by pigeon.
- Someone whose wall is full leaves a tile on the line. So do the faithful, if it's neither theirs
  nor their partner's, unless their wall has become bare enough to need patching.
- With no pigeons, someone who finds no bare peg at their balcony hauls over the nearest one, unless
  they already have a turn on that loop.
- With no pigeons, if a haul ends with no bare peg on the loop, the note that was hauled is taken off.
  It goes to whoever on that loop is nearest its addressee and has room, even the faithful, but not to
  its sender. If there's nobody, it's handed out like a last note, with no keeper.
- Replies go out oldest first, and before any unprompted note. Those still owed at the end aren't sent.
- If no loop joins two people, a note is sent to the balcony nearest its addressee, where it counts
  as going to the wrong one.
- Someone on no loop sends nothing. They may still be given a pigeon's tile, and then owe a reply.
- On the last evening, the notes that are still out are taken one at a time: first from the beaks,
  then loop by loop, in the order of the pegs. Each goes to the *keeper*, whom `leftovers` names,
  whatever their temperament, so long as their wall has room and rules 6 and 9 allow it. It counts
  like any other delivery. There's no warning if the keeper gets nothing.
- Any other last note is handed to its addressee, or if their wall is full, to the nearest neighbor
  with room, other than its sender. For a note on a loop, only those whom a chain of loops joins to
  its sender are considered, unless none of them can take it.
- Every garment starts at its sunny spot, and is hauled back there, on either strand, for the last
  frame.
- Washing may cover a pulley, a face, a name or another garment, even in the last frame.
- A garment hangs level, from a hanger, where its rope would stretch it more than its owner's usual
  loops do. That's between balconies over one storey apart for the sheet and the dress, and at a slope
  of over three storeys for the rest, or two for the socks if the rope falls toward the east.
- A caption stays until there's news. Nonna "only wanted to dry her sheets" even if none is out.
- A romance is traced to the first tile that either of the two supposed was from the other. If it was
  put down to the wrong sender, the gossip says "mistook", even if it went astray or came by pigeon.
- The opening caption is "Ada loves Bruno, Lupe loves Milo, and Nonna has sheets to dry." if those two
  start with those sweethearts and a sheet is out. Otherwise it's "Summer begins."
- A plan's words are case-sensitive, and any Unicode white space separates them. Its numbers are
  plain digits, with no sign. Bytes that aren't UTF-8 are a mistake on their line, unless it's a
  comment.
- A plan may rig the same loop twice, or hang the same kind of garment twice. Someone who's recast
  with no second name starts with no sweetheart.
- A plan that's mistaken or unreadable stops the run before anything is printed, made or removed.
- Before the last frame, a tile that's out of its wall can be hidden by a pigeon or by another note.
- If any sunny spot is within two spots of a pulley, thought bubbles are painted in front of the
  washing. Otherwise, as in the usual summer, washing can hide one as it passes.
- Frames are evenly spaced from the morning of `--from-day` to the end, and a lone frame shows the
  end. The gossip covers the whole summer either way.
- A run begins by removing the frames that it's going to replace. If the folder has any that wouldn't
  be replaced, or that are read-only, nothing is removed or saved.
- A run waits for any other that's using its folder, and then replaces that one's film.
- A run that's stopped, even by `| head`, leaves just its first few frames. Only a finished film has
  a frame that says "The end". After a power cut, frames may be damaged, so run it again.
