# Notes

## Open questions
- A few characters look blank but are neither separators nor format characters, such as the Hangul
  filler (U+3164), the blank Braille cell (U+2800) and a lone variation selector. A name of just those
  is accepted. Should it be refused too?

## Rules that must always hold
1. Exactly one marked spot fits all the clues, and it's the one that the key names.
2. Every clue is needed: leave any one out, and more than one spot fits.
3. An ordinary pencil error never puts a spot on the other side of a clue's boundary. That error is
   3 mm, plus 2° for a bisector, a perpendicular or a quarter turn.
4. A yard in a clue is a yard on the scale bar, on the map and on the key.
5. The key's lines are the clues' boundaries, and it shades just the ground that fits every clue.
6. The student's map doesn't give the answer away. When the program picks the seed, none of these
   guesses wins more than twice as often as a blind one, on the sheets that it really writes: a
   letter, or one place when the spots are ranked from the north, the middle or the edge, or by
   loneliness. Other guesses may, since old sets outrank better odds. In a class's set, that holds at
   every place whose line gives no seed, even beside kept maps or if the set's seed is made up. The
   file of maps holds no answer, and not the set's seed.
7. The same seed and level always give the same map, so a key that's made today marks a map that was
   printed earlier. "The same map" means the same garden, dots, black lines, spots, letters, clues
   and answer. Pictures may change. Old seeds keep their maps, though made-up ones favour the
   middle.
8. A clue that gives yards from the path says the same of every spot, whether it's measured from the
   path's side or its black line.
9. The letter beside a student's name, on the answer list and on their key, is the one spot that
   fits the clues on that student's map.
10. Students one or two places apart never have the same answer, whatever their levels. No two
    students in a set have the same seed.
11. A set that's made again from its seed marks the maps that were handed out. A student's map
    depends only on the set's seed, and the levels and given seeds down to their place. Its own seed
    and level make it again.
12. No output replaces the class list, and a run whose list is refused writes nothing.
13. A student whose line gives a seed is never handed a different map. A list with a clash is
    refused.
14. Every set that's still accepted has the same maps as it did in earlier versions.
15. A key that can't be saved never costs the old maps. If either output can't be written, the
    program exits with 1, and each ordinary file that `-o` or `--key` names is as it was, or still
    absent. README.md gives the limits.

## Other rules
- The garden is 17 by 13 yards, with north at the top. It has three trees, two other landmarks, and
  a path and a picket fence that cross it.
- No answer depends on whether a student extends a slanting path or fence past the garden's edge.
- Distances run from a landmark's dot, or at right angles from the black line of anything straight.
- The path is drawn 4 mm wide at most, on both sheets, with its name beside it.
- Nothing in a landmark's picture passes for its dot, in colour or in grey. The apple and cherry
  trees have fruit, which is pale, outlined and larger than the dot.
- A circle gets just the 3 mm. So does a parallel, since it's ruled through two measured points.
- Compasses never have to open more than 9 cm.
- Each ruled line on the key has two points to lay the ruler on, and the compass point always stands
  on something that's drawn. An edge that's too short for that is extended by a dashed guide.
- A quarter turn's right angles are dashed guides on the key, and aren't constructed.
- Each line on the key has its clue's number, unless it only clips a corner of the garden. A number
  never hides a dot, a cross, a letter or another number.
- Each clue by itself keeps from a quarter to three quarters of the ground where a spot could be.
  Together they keep no more than one spot's share of it, so the bone doesn't stand in a clearing.
- Spots are lettered from west to east, without I and O, and are more than 15 mm apart.
- On the map's last line, "Name" is at least 10 mm from the answer's blank, and both blanks are
  inside the margins. In a set, the student's name takes the place of its blank, and keeps to the
  same rule. It's whole and as typed, so a long one is set smaller.
- A student's key looks just like that map's own key, with the name clear of everything else.
- The answer list has 35 students to a page, and each page has the set's seed.
- A seed, or a set's seed, is from 0 to 4,294,967,295. One that the program chooses is below a
  million. No map in a set has the set's seed as its own.
- A name may hold invisible joiners and direction marks, since some scripts need them. But one of
  only Unicode separators and format characters makes a bad line, which is never skipped. A line of
  ordinary spaces and tabs is blank.
- A tab inside a name is a control character, and a colon needs a level after it.
- A seed on a line may have leading zeros, which the sheets leave out.
- With or without `--seed`, a list is refused for the first of these: a bad line; too many students;
  two lines with the same seed, within a second; two kept maps with the same answer, one or two
  places apart, no slower than making a whole set; any other clash. Both lines of a pair are named,
  and of several pairs, it's the one whose later line comes first.
- No advice may undo the seating by putting kept maps first, and a refusal mentions `--seed` only if
  it was given.
- Blank lines count toward a line's number, but not toward a student's place.
- Two lines can't give the same seed, even with different levels.
- The seed is on the student's map, as well as the key.
- A file that's named is replaced without asking. If `--key` names the file that the map is saved or
  printed to, it gets just the map, and the program exits with 2.
- A pipe whose reader has gone counts as an output that can't be written.
