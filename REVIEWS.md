# Reviews

## 2027-01-09, of commit f1b8215

I found four bugs. None puts a pace, the chest or a warning wrong.

### What I tried

All of it was on the built page, in Chromium.

- 1,230 random maps with hand-like loops, of which 1,074 had a trail. I paced out the written steps
  with geometry of my own. Each trail ended on the X, walked on drawn land, and kept half a pace from
  the patches and within 8 paces of its stroke. Each step had the warnings that were due.
- Renaming every place on a third of those maps, and erasing, redrawing and renaming by hand.
- Names with markup, emoji, Arabic, Cyrillic and 30 letters. A printout of 36 steps, five window sizes,
  two tabs, a reload, full storage, and the example in Play.
- 625 dabs of woods, and blocked scribbles of up to 1,350 dots. No gesture took a second.

### Bugs, worst first

Positions are paces east and south. Each case starts from **Blank map**, with Ragged coasts at 0 and an
island from (10,10) to (90,60), unless it says otherwise.

**1. The name of a place that was erased replaces another place's name, and the clues use it.**

- Input: dab Woods at (30,30) and at (50,30). Name the first "the hedge", and then the second "the apple
  tree". Draw the trail from (30,50) to (30,34). Erase the second wood. Drag Woods from (30,30) to
  (47,30), to make the hedge longer.
- Right: the step still ends "Stop with the hedge to the north." README.md says that an island, a lake
  or a wood keeps your name as you redraw it. "the apple tree" was on no map or list by then.
- Seen: "Stop with the apple tree to the north." The hedge is renamed without a word, so the hunters are
  told to look for the wrong thing in the garden. A reload after the erasing makes no difference.
- Erasing alone can do it. Dab woods at (30,30) and (34.8,30), and name them "the oak" and then "the apple
  tree". Erase the second, and the oak becomes "the apple tree".
- Lakes: carve (25,30) to (35,40) and (50,30) to (60,40), and name them "the pond" and then "the sandpit".
  Fill the second in with Island, and carve (30,30) to (52,40). The pond becomes "the sandpit".
- Islands: draw just (10,10) to (50,60) and (60,25) to (80,45), and name them "the lawn" and then "the
  patio". Erase the second, and draw land from (40,10) to (90,60). The lawn becomes "the patio".

**2. A name that's typed for a moat goes to the pond inside it, and wipes out the pond's name.**

- Input: draw three circles about (50,35): Water of radius 20, Island of radius 16, and Water of radius 3.
  Draw the trail through (15,35), (26,35) and (26,20). Under Names, call the pond "the fountain". Then
  type "the moat" in the outer lake's row.
- Right: the outer lake is "the moat", and step 1 ends "Stop with the moat to the east." The pond is still
  "the fountain", since its row wasn't touched.
- Seen: the pond is lettered "the moat", and "the fountain" is gone. The outer lake goes back to its
  invented name, which the step still uses.

**3. A tap of the eraser on the red flag, or on a skull, removes the whole island.**

- Input: put a hut at (50,20), and draw the trail from (20,35) to (80,35). Tap the Eraser on the red of
  the flag, at (21,32.5).
- Right: the trail goes, or nothing does. The tool's advice is "Rub out landmarks, the trail or a Keep out
  patch. Tap bare land to remove its whole island", and the flag isn't bare land.
- Seen: the island and the hut go, and the stroke stays. Undo brings them back.
- The same happens on a skull that stands beside its patch. Draw a patch from (49,36) to (51,38), put a hut
  at (50,37), and tap the middle of the skull, at (50,33.8). The island goes, and the patch stays.

**4. An island's name in Cyrillic can be left on the hatching.**

- Input: name the island "Остров сокровищ", and draw a patch from (44,25) to (55,45).
- Right: the name moves to the open ground, as "Treasure Island" does there. README.md says that it keeps
  off the hatching, and the ticket's case 7 asks for no letter on it.
- Seen: it stays, with its last letter on the hatching.

### For the owner to decide

These look deliberate, or README.md gives them as limits. I saw each one.

- **Should a warning use your name for a patch that has a neighbor?** Take "the roses" from (40,36) to
  (44,40), "the well" from (55,36) to (59,40), and a trail from (20,35) to (80,35). The step ends "Keep out
  of the hatched ground! Keep out of the next hatched patch, too!" The garden has no hatching, so a child
  with only the directions isn't told what to avoid. This is SPEC.md's look-alike rule, put ahead of the
  ticket's wording.
- **Is half a pace enough room between two patches?** A trail is sent down a gap that's 1.1 paces wide and
  10 long, with only the usual warnings.
- **Should a lake's name wait in the list, as a bay's does?** Carve (40,12) to (50,20), name it, and set
  Ragged coasts to 6. In 18 of 20 tries the sea broke in, and the name was on neither the map nor the list.
  It comes back with the lake.
- **Should roughening spare a causeway that the trail doesn't use?** One that's 1½ paces wide and 20 long
  was cut in all 20 tries at the default roughness, so the map shows water where the garden has a path.
- **Should Blank map ask first, or keep the old map?** One press and then a reload loses the only saved
  map, since a reload also clears Undo.
