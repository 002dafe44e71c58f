# Notes

## Open questions
- **May old seeds change their maps, to even the odds for every seed?** Rules 6 and 7 pull against
  each other. On medium and hard, a spot by the middle wins up to three times as often as a blind
  guess, and a middle letter about twice. Mending the search would part printed maps from their
  keys. So every seed keeps its map, and the odds are evened only when the program picks the seed.
- **How large is an ordinary pencil error?** SPEC.md doesn't say. School marking usually allows
  2 mm and 2°. The maps allow 3 mm, so that a line that's 2 mm out still misses a spot's cross, and
  2° on top of that for a line that's ruled outward from one point.
- **Should a parallel get the 2° too?** It gets just the 3 mm. Turning it 2° about its middle changes
  which spots fit on about 1 map in 6,000, such as easy 298301. A wider margin would change old
  seeds' maps, unless the program only passed over such seeds when it picks one.
- **What is the distance to a shed, or to a slanting path?** It's taken from a dot on each landmark,
  and at right angles from a line. The map says so. But the path is drawn 9 mm wide, and measuring
  from its side changes which spots fit on about 1 map in 27, such as easy 924332. It could be drawn
  under 6 mm wide instead.
- **Should the student's map show its seed?** It does, so that a lost key can be made again. A student
  who has the program can make the key too. The seed could go on the key alone.
- **Should the key construct a quarter turn's right angles?** It draws them as dashed guides, and has
  arcs only for bisecting them. Constructing them would add about eight arcs.

## Rules that must always hold
1. Exactly one marked spot fits all the clues, and it's the one that the key names.
2. Every clue is needed: leave any one out, and more than one spot fits.
3. An ordinary pencil error never puts a spot on the other side of a clue's boundary.
4. A yard in a clue is a yard on the scale bar, on the map and on the key.
5. The key's lines are the clues' boundaries, and it shades just the ground that fits every clue.
6. The student's map doesn't give the answer away. When the program picks the seed, no letter and no
   guess such as "the spot nearest the middle" wins more than twice as often as a blind guess.
7. The same seed and level always give the same map, so a lost key can be made again.

## Other rules
- The garden is 17 by 13 yards, with north at the top. It has three trees, two other landmarks, and
  a path and a picket fence that cross it.
- No answer depends on whether a student extends a slanting path or fence past the garden's edge.
- The 2° allowance is for bisectors, perpendiculars and quarter turns. Circles and parallels get
  just the 3 mm.
- Compasses never have to open more than 9 cm.
- Each ruled line on the key has two points to lay the ruler on, and the compass point always stands
  on something that's drawn. An edge that's too short for that is extended by a dashed guide.
- Each line on the key has its clue's number, unless it only clips a corner of the garden. A number
  never hides a dot, a cross, a letter or another number.
- Each clue by itself keeps from a quarter to three quarters of the ground where a spot could be.
  Together they keep no more than one spot's share of it, so the bone doesn't stand in a clearing.
- Spots are lettered from west to east, without I and O, and are more than 15 mm apart.
- A seed is from 0 to 4,294,967,295. One that the program chooses is below a million.
- A file that's named is replaced without asking. If `--key` names the file that the map is saved or
  printed to, it gets just the map, and the program exits with 2.
- The map is saved first. If the key then can't be, the new map stays, and so does any older key.
