# Reviews

## 2027-01-08, of ee538fe
Two bugs, neither of which gives a wrong answer.

### Bugs
**1. A repeated seed in a long list can take minutes to report.**
- Input: make a set from 200 lines, `S1: hard` to `S200: hard`, with `--seed 2027`. Copy the seeds of
  places 102, 105, 108 and so on to 198 onto their lines. By mistake, give line 200 the seed of line
  198, which is 349041. Run that list without `--seed`.
- Right: exit with 2 at once, naming lines 198 and 200. The list alone shows the mistake, and no
  set's seed could cure it. Making a whole set of 200 hard maps takes only 8 s.
- Seen: that message, after 12 s, 114 s and 183 s in three runs, with nothing printed meanwhile.
- It may not be reported at all. With `easy` for `hard`, every third line from line 3 kept, and line
  200 again given line 198's seed, three runs of three blamed other lines: "line 9: the new map for
  line 8 has the same answer, so put the lines with seeds first, or try again without --seed". No
  `--seed` had been given, and trying again can never work.

**2. A clue's number can hide part of a spot's letter on the key.**
- Input: `--level medium --seed 426400 -o map.svg --key key.svg`.
- Right: NOTES.md says that a number never hides a dot, a cross, a letter or another number.
- Seen, in Chromium: in the north-east corner, the disc for clue 1 covers the right side and the tail
  of Q, which then reads as C. The map has a C too. On medium 876398, clue 3's disc clips the tail of
  Q. It's rare: a disc touched a letter or a cross on 5 of about 110,000 keys, going by
  test/student.py's measure. The other three are easy 346892, and medium 428843 and 220356.

### For the owner to decide
These are gaps that README.md or NOTES.md names. The first three bear on NOTES.md's open questions.
- **Two students may be unable to keep their maps.** `Ann: easy 563727` and then `Ben: hard 525749`
  is refused, since both answers are F. The only way out is to reseat one, though the ticket says
  that any number of lines may give a seed. Should two kept maps be allowed to share an answer?
- **A latecomer with a kept map can't always join a set that's been handed out.** Take the lines
  `Lee, Ann: Hard`, `Ben`, `Cara: easy` and `Ben`, with `--seed 2027`, and add `Dev: easy 563727`.
  It's refused, with "try again without --seed". Doing so gives the other four new maps and replaces
  their keys, with no warning. Moving Dev to the top can change their maps too.
- **A sound list can be refused by chance.** With every third of 60 easy maps kept, 2 runs of 20 were
  refused. Lists of 30 and 36 passed 40 runs of 40. The message's other advice, to put the lines with
  seeds first, undoes the seating order, and that list of 60 was then refused every time, because
  two of its kept maps had become neighbours.
- **Measuring from the path's side leaves only 1.2 mm for pencil error.** On hard 126199, E is
  43.0 mm from the black line, for "within four yards of the path". From the side, a slip of 1.3 mm
  lets E fit as well as G. The side and a slip of 3 mm would change the answer on about 1 map in 25.

### What was tried
- Every case in examples.jsonl and ticket.jsonl exits as it should, and the ticket's rows are right.
- test/student.py's checks on 20,500 random maps and keys, and the keys' numbers on 90,000 more.
  There was no panic, and no wrong answer, line or shading.
- 18 ways of ranking the spots, on 64,000 maps from sets. The best guess won 1.67 times as often as a
  blind one. For an easy map with any four letters ruled out, as between kept maps, it was 1.95.
- About 40 odd lists: signs, separators and huge numbers in seeds, repeated seeds, stray byte-order
  marks, UTF-16, control characters and markup. A line with only a no-break space counts as a student.
- Outputs that are the list, hard links to it or to each other, a full or closed standard output, a
  missing folder, a list on standard input, and the program piped into itself. The list survived.
- Right-to-left, Cyrillic, accented, emoji and 40-character names on the maps, in Chromium. There were
  no fonts here for Indian scripts, Thai or Chinese, so those weren't seen.

## 2027-01-08, a second review, of c1cd66c
One new bug, which gives no wrong answer. The code hasn't changed, so the two above still stand.

### Bugs
**1. Next to kept maps, a new medium map can be guessed more than twice as often as by chance.**
- Input: this list, with each `--seed` from 1 to 6000. Ann's answer is H, and Ben's is J.

      Ann: medium 839128
      Ben: medium 705738
      Cara

  On Cara's map, guess the cross that's nearest to the middle of either the west edge or the east
  edge, where their names are printed. That takes no clue, and no neighbour's answer.
- Right: it wins at most 800 times, since a blind guess wins 400. Rule 6 in NOTES.md says so of every
  place whose line gives no seed, even if the set's seed is made up.
- Seen: it won 932 times, which is 2.33 times a blind guess. Chance moves that by about 0.07.
- Add `Dev: medium 698323` and `Eve: medium 448236`, whose answers are G and K, and leave out
  `--seed`. It then won 551 of 3,000 runs, or 2.76 times a blind guess. The plainer "nearest the
  middle of the west edge" won 497, or 2.49 times.
- Those letters are among the worst, but the case isn't rare. With no kept maps, the first guess is
  already at 1.96 times, over 29,800 medium maps. Leaving out the maps with any two given answers,
  as two kept maps above do, takes it over 2 for about half of the pairs of letters.

### For the owner to decide
- **Does rule 6 cover a guess that weighs several things?** I scored each spot by its place in the
  garden, and its distances from other spots, the landmarks, the path and the fence, without reading
  a clue. The scores were fitted on about 20,000 maps of a level, from sets with no kept maps. On
  10,000 others, the top spot won 2.5 times as often as a blind guess on medium, 2.3 on hard and 1.5
  on easy. No student would do that by eye, and no simple rule that I tried passed 2 on those maps.
- **Should a set's maps be saved when its keys can't be?** NOTES.md says that they are. With last
  week's files in place, run `--class class.txt -o maps.html --key missing/keys.html`. It exits with
  1 and names the key's file, but doesn't say that maps.html was replaced. The new set's seed is
  nowhere, so each key has to be made singly. Last week's keys.html has the same names and the wrong
  answers, and only the seeds tell them apart. A key that's too large to save does the same. Two runs
  at once to the same two files also left one's maps with the other's keys, 4 times in 12, with no
  message.

### What was tried
- On about 30,000 maps of each level: 24 ways of ranking the spots, and the spots nearest to and
  furthest from 221 points. On medium and hard, also some 1,800 guesses that take two steps.
- Names running into each other, into letters, or under the key's numbers, on 68,000 keys, by
  estimated widths. Three of the closest were legible in Chromium. A line with no number was never
  over 17 mm long.
- test/student.py's checks on 428 hard keys where a "nearer" clue's path or fence ends within 3 mm of
  a corner of the garden. All passed.
- Old builds against this one. 3,000 random seeds give the same maps as at 28a0772, and 60 random
  lists of 30 give the same keys as at 88f3dcd.
- Printing a single map and key from Chromium. Each takes one page at true scale, on A4 and US Letter.
- Names with direction marks, a line separator, stacked accents or joined emoji, on the keys and the
  answer list. A line with no colon, such as `Ben hard 403052`, is all name, and gets a new map.
- Odd and repeated options, and outputs that are folders, named pipes, looping links, other
  descriptors or over a size limit. A private key's file stays private, and none was left half written.
