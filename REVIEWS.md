# Reviews

## 2027-01-09, of commit f1b8215

I found four bugs. None puts a pace, the chest or a warning wrong.

### What I tried

All of it was on the built page, in Chromium.

- 1,230 random maps with hand-like loops, of which 1,074 had a trail. I paced out the written steps
  with geometry of my own. Each trail ended on the X, walked on drawn land, and kept half a pace from
  the patches and within 8 paces of its stroke. Each step had the warnings that were due.
- Renaming every place on a third of those maps, and erasing, redrawing and renaming by hand.
- Names with markup, emoji, Arabic, Cyrillic and 30 letters. A printout of 36 steps, five window sizes,
  two tabs, a reload, full storage, and the example in Play.
- 625 dabs of woods, and blocked scribbles of up to 1,350 dots. No gesture took a second.

### Bugs, worst first

Positions are paces east and south. Each case starts from **Blank map**, with Ragged coasts at 0 and an
island from (10,10) to (90,60), unless it says otherwise.

**1. The name of a place that was erased replaces another place's name, and the clues use it.**

- Input: dab Woods at (30,30) and at (50,30). Name the first "the hedge", and then the second "the apple
  tree". Draw the trail from (30,50) to (30,34). Erase the second wood. Drag Woods from (30,30) to
  (47,30), to make the hedge longer.
- Right: the step still ends "Stop with the hedge to the north." README.md says that an island, a lake
  or a wood keeps your name as you redraw it. "the apple tree" was on no map or list by then.
- Seen: "Stop with the apple tree to the north." The hedge is renamed without a word, so the hunters are
  told to look for the wrong thing in the garden. A reload after the erasing makes no difference.
- Erasing alone can do it. Dab woods at (30,30) and (34.8,30), and name them "the oak" and then "the apple
  tree". Erase the second, and the oak becomes "the apple tree".
- Lakes: carve (25,30) to (35,40) and (50,30) to (60,40), and name them "the pond" and then "the sandpit".
  Fill the second in with Island, and carve (30,30) to (52,40). The pond becomes "the sandpit".
- Islands: draw just (10,10) to (50,60) and (60,25) to (80,45), and name them "the lawn" and then "the
  patio". Erase the second, and draw land from (40,10) to (90,60). The lawn becomes "the patio".

**2. A name that's typed for a moat goes to the pond inside it, and wipes out the pond's name.**

- Input: draw three circles about (50,35): Water of radius 20, Island of radius 16, and Water of radius 3.
  Draw the trail through (15,35), (26,35) and (26,20). Under Names, call the pond "the fountain". Then
  type "the moat" in the outer lake's row.
- Right: the outer lake is "the moat", and step 1 ends "Stop with the moat to the east." The pond is still
  "the fountain", since its row wasn't touched.
- Seen: the pond is lettered "the moat", and "the fountain" is gone. The outer lake goes back to its
  invented name, which the step still uses.

**3. A tap of the eraser on the red flag, or on a skull, removes the whole island.**

- Input: put a hut at (50,20), and draw the trail from (20,35) to (80,35). Tap the Eraser on the red of
  the flag, at (21,32.5).
- Right: the trail goes, or nothing does. The tool's advice is "Rub out landmarks, the trail or a Keep out
  patch. Tap bare land to remove its whole island", and the flag isn't bare land.
- Seen: the island and the hut go, and the stroke stays. Undo brings them back.
- The same happens on a skull that stands beside its patch. Draw a patch from (49,36) to (51,38), put a hut
  at (50,37), and tap the middle of the skull, at (50,33.8). The island goes, and the patch stays.

**4. An island's name in Cyrillic can be left on the hatching.**

- Input: name the island "Остров сокровищ", and draw a patch from (44,25) to (55,45).
- Right: the name moves to the open ground, as "Treasure Island" does there. README.md says that it keeps
  off the hatching, and the ticket's case 7 asks for no letter on it.
- Seen: it stays, with its last letter on the hatching.

### For the owner to decide

These look deliberate, or README.md gives them as limits. I saw each one.

- **Should a warning use your name for a patch that has a neighbor?** Take "the roses" from (40,36) to
  (44,40), "the well" from (55,36) to (59,40), and a trail from (20,35) to (80,35). The step ends "Keep out
  of the hatched ground! Keep out of the next hatched patch, too!" The garden has no hatching, so a child
  with only the directions isn't told what to avoid. This is SPEC.md's look-alike rule, put ahead of the
  ticket's wording.
- **Is half a pace enough room between two patches?** A trail is sent down a gap that's 1.1 paces wide and
  10 long, with only the usual warnings.
- **Should a lake's name wait in the list, as a bay's does?** Carve (40,12) to (50,20), name it, and set
  Ragged coasts to 6. In 18 of 20 tries the sea broke in, and the name was on neither the map nor the list.
  It comes back with the lake.
- **Should roughening spare a causeway that the trail doesn't use?** One that's 1½ paces wide and 20 long
  was cut in all 20 tries at the default roughness, so the map shows water where the garden has a path.
- **Should Blank map ask first, or keep the old map?** One press and then a reload loses the only saved
  map, since a reload also clears Undo.

## 2027-01-09, a second review, of commit 855e971

I found five more bugs. None puts the chest or a warning wrong. The code is as it was for the review
above, so I didn't try its bugs again.

### What I tried

All of it was on the built page, in Chromium.

- README.md's two promises that a stroke is never blocked, on 15,192 random maps with either compass.
  About half had fences just over 2 paces from the stroke, and the rest had rounds, squares, fences and
  horseshoes up to 10 paces across in its way. None was blocked, none of the second half gained a boat,
  and no trail left out a part of its stroke. There were no panics.
- Whether the hints and the hunters' map agree with what was drawn: hedges, causeways, lakes near the
  coast, and an island that fills the sheet.
- Strokes that end offshore, go out and back, end at their start, or carry a trail on.
- Drawing by keyboard and by touch, a second finger, lifting the pen off the board, Ctrl+Z in a field,
  bad counts in Play, a damaged save, the page count on A4 and Letter, and opening the saved SVG files.

### Bugs, worst first

Positions are paces east and south. Each case starts from **Blank map**, with Ragged coasts at 0, 8
points and an island from (10,10) to (90,60), unless it says otherwise.

**1. The compass rose is drawn on top of a pond, and hides it, though a clue names the pond.**

- Input: draw just an island from (5,5) to (95,65). Carve a round pond of radius 3 at (30,25), and name it
  "the pond". Draw the trail through (15,33), (30,33) and (30,55), and open Map.
- Right: the map shows the pond, since step 1 ends "Stop with the pond to the north." Most of the island
  is bare, so the rose has room elsewhere.
- Seen: the rose covers the pond exactly. The hunters see no water, only a compass rose with "the pond"
  written over its W. With that island at the default roughness, and no trail, the rose's middle was on or
  beside the pond for 23 of 30 ponds that were put down at random.

**2. A leg that goes straight through a wood can be said to pass it on the left or the right.**

- Input: drag Woods from (50,20) to (50,50), and name it "the hedge". Draw the trail from (20,38) to (80,38).
- Right: "Walk 60 paces east, through the hedge.", as it is from (20,30) to (80,30). The hedge reaches over
  10 paces to each side of the leg.
- Seen: "Walk 60 paces east, passing the hedge on your left." From (20,31) to (80,31), it's "on your
  right". Hunters who trust that go round the end of the hedge, and lose their count. It happened on 6 of
  40 crossings that were a quarter of a pace apart.

**3. A straight shore is named as a headland, and clues use the name.**

- Input: draw just two round islands of radius 15, at (22,35) and (78,35), and join them with land from
  (30,33.5) to (70,36.5). Draw the trail from (22,35) to (78,35).
- Right: the causeway has no headland, since both its shores are straight and nothing juts out. SPEC.md
  says that the page recognizes headlands, and that a clue names only what can't be confused.
- Seen: the causeway has two, and the step is "Walk 56 paces east, passing Salaloo Head on your right."
  (The invented name varies.) The shore on the left is just the same. At the default roughness, the step
  named a headland for 9 of 20 coasts.
- A lake does it too. On the usual island, carve (35,13) to (65,30), and two headlands are lettered along
  the straight north coast.

**4. A stroke that ends a pace or two offshore gets extra steps that go to and fro.**

- Input: draw the trail from (50,35) to (91,35), which is a pace past the shore.
- Right: one step east. README.md says that the chest moves inland, and SPEC.md that the route is
  simplified. A stroke to (89,35) gives just "Walk 38 paces east."
- Seen: "Walk 39 paces east. Walk 2 paces north-west. Walk 2 paces south-east." The last two cancel out.
  With 4 points and a stroke to (92,35), it's 39 east, 2 north, 3 south and 2 north. On a round island at
  the default roughness, all 20 strokes that ended 2 paces past the sketched shore finished with two or
  more steps of 3 paces or fewer.

**5. A pasted title can make the saved SVG a broken file.**

- Input: paste a title that has a vertical tab (U+000B) between two words. Some office programs use that
  for a line break. Open Map, and press Save as SVG.
- Right: the file opens, and shows the map as it is on the screen.
- Seen: the page saves it without a word, but it isn't well-formed XML. Chromium shows "Invalid character
  U+000B", above a map that has no title, scale or aging.

### For the owner to decide

An owner could fairly want these. I saw each one.

- **Should a tap of the eraser on a skull take its patch first?** With the ticket's case 5, a tap on the
  fence or on its skull erases the whole trail, and leaves the fence. Undo brings the trail back.
- **Is ground that's fenced all round a patch?** Four fences round (40,25) to (60,45) leave the middle
  open, and so does one stroke that goes round it and then back the other way. A trail from (44,35) to
  (56,35) is accepted in there, with no warning. The hatching does show that the middle is open, but
  README.md says that a patch is "a loop and all that it goes round".
- **Should Island fill in water that roughening made?** At Ragged coasts 10, a loop over such a bite gets
  "That made no new land. Hold and drag a wide loop out over the sea", though it did cover sea on the map.
- **Should a stroke from the flag start a new trail, when the X is beside the flag?** Draw a round trip
  from (30,30) back to (30,31), and then a new trail from (30,30). It's added to the end of the old one.
- **Should Play keep its game?** A look at the Map screen puts the hunter back at the flag.
