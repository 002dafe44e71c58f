# Notes

## Open questions
There are none.

## Rules that must always hold
1. Exactly one marked spot fits all the clues, and it's the one that the key names. In a set, that's
   the letter beside the student's name, on the answer list and on their key.
2. Every clue is needed: leave any one out, and more than one spot fits.
3. An ordinary pencil error never puts a spot on the other side of a clue's boundary. That error is
   3 mm, plus 2° for a bisector, a perpendicular or a quarter turn. A circle gets just the 3 mm, and
   so does a parallel, since it's ruled through two measured points.
4. A clue that gives yards from the path says the same of every spot, whether it's measured from the
   path's side or its black line.
5. A yard in a clue is a yard on the scale bar, on the map and on the key.
6. The key's lines are the clues' boundaries, and it shades just the ground that fits every clue.
7. The student's map doesn't give the answer away, and a set's file of maps holds no answer, and not
   the set's seed. When the program picks the seed, none of these guesses wins more than twice as
   often as a blind one, on the sheets that it really writes: a letter, or one place when the spots
   are ranked from the north, the middle or the edge, or by loneliness. In a set, that holds at
   every place whose line gives no seed, even beside kept maps or if the set's seed is made up.
   Other guesses may do better, since rule 8 outranks better odds.
8. A key that's made today marks a map that any version printed. The same seed and level always give
   the same garden, dots, black lines, spots, letters, clues and answer, though pictures may change.
   In a set that's accepted, a student's map depends only on the set's seed, and the levels and
   given seeds down to their place. Its own seed and level make it again.
9. Students one or two places apart never have the same answer, and no two students in a set have
   the same seed, whatever their levels. No map has its set's seed.
10. A student whose line gives a seed is never handed a different map. If that would break rule 9,
    the list is refused.
11. No output replaces the class list, and a run whose list is refused writes nothing.
12. A key that can't be saved never costs the old maps. If either output can't be written, the
    program exits with 1, and each ordinary file that `-o` or `--key` names is as it was, or still
    absent. README.md gives the limits.

## Other rules
**The garden and its clues**
- The garden is 17 by 13 yards, with north at the top. It has three trees, two other landmarks, and
  a path and a picket fence that cross it.
- Spots are lettered from west to east, without I and O, and are more than 15 mm apart.
- Each clue by itself keeps from a quarter to three quarters of the ground where a spot could be.
  Together they keep no more than one spot's share of it, so the bone doesn't stand in a clearing.
- Distances run from a landmark's dot, or at right angles from the black line of anything straight.
- Compasses never have to open more than 9 cm.

**The sheets**
- The path is drawn 4 mm wide at most, on both sheets, with its name beside it.
- Nothing in a landmark's picture passes for its dot, in colour or in grey. The apple and cherry
  trees have fruit, which is pale, outlined and larger than the dot.
- On the map's last line, "Name" is at least 10 mm from the answer's blank, and both blanks are
  inside the margins. In a set, the student's name takes the place of its blank, and keeps to the
  same rule. It's whole and as typed, so a long one is set smaller.
- Each ruled line on the key has two points to lay the ruler on, and the compass point always stands
  on something that's drawn. An edge that's too short for that is extended by a dashed guide.
- A quarter turn's right angles are dashed guides on the key, and aren't constructed.
- Each line on the key has its clue's number, unless it only clips a corner of the garden.
- Each page of the answer list has the set's seed.

**Seeds and class lists**
- A seed, or a set's seed, is from 0 to 4,294,967,295. One that the program chooses is below a
  million. On a student's line it may have leading zeros, which the sheets leave out.
- A name may hold invisible joiners and direction marks, since some scripts need them. It may not
  hold a tab or another control character, and a colon needs a level after it.
- A line of ordinary spaces and tabs is blank. Blank lines count toward a line's number, but not
  toward a student's place.
- With or without `--seed`, a bad line is reported first, then too many students, and then a clash.
  Of several pairs of kept maps that clash in the same way, it's the one whose later line comes
  first.
- Two lines with the same seed are refused within a second. Two kept neighbours with the same answer
  are refused no more slowly than a whole set is made.
- No advice may undo the seating by putting kept maps first, and a refusal mentions `--seed` only if
  it was given.

**Saving**
- A file that's named is replaced without asking. If `--key` names the file that the map is saved or
  printed to, it gets just the map, and the program exits with 2.
- A pipe whose reader has gone counts as an output that can't be written.
