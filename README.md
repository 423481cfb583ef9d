# Treasure Map Ink

Sketch some islands, dab in woods and rocks, and draw the way to the chest. The page roughens the
shores, names the bays and headlands, and turns your stroke into compass directions. Out come an
aged map without the trail, a sheet of directions and an answer map.

It's written in Stet, whose pages are experimental. It has been tried only in Chromium.

    stet run --watch    # serves it at http://127.0.0.1:8080, and needs Node 22.15 or later
    stet test           # runs the tests, some of them in Chromium
    stet prove          # proves the claims
    stet release        # writes the site to site/dist

## Using it

The page opens on an example. Change that, or press **Blank map**.

1. Draw loops with **Island**, and carve bays, lakes and straits with **Water**.
2. Dab in landmarks. Under **Names** you can call one "the apple tree", to match a real garden. An
   island, a lake, a wood or a Keep out patch keeps your name as you redraw it.
3. Draw a **Keep out** loop round anywhere that children mustn't go. A straight stroke is a fence.
   Each step that goes near one ends with a warning.
4. Draw the **Trail** from the start to the chest. Where it crosses water, the hunters row.
5. **Print all three**, or save either map as SVG. **Play** lets someone follow the directions on
   the screen, and dig.

The **Eraser** takes one thing at a time: a landmark, or else the trail, or else a patch. The flag or
the ship, the X and the steps' numbers are part of the trail, and a skull is part of its patch. A tap on
bare land, or on lettering there, takes the whole island.

The map is 100 paces by 70. For a small garden, make a pace one heel-to-toe step. For young children,
set the compass to 4 points. To draw by keyboard, focus the map, move with the arrows (Shift goes
faster), and put the pen down or lift it with Space. Escape drops a stroke, and Ctrl+Z undoes one.
One map is kept in the browser between visits.

## The rules that it keeps

The proofs are about the numbers behind the map. Reading your pen, drawing the map and wording the
clues are only tested, and it isn't proved that the page always finishes its work without an error.

Land is kept as cells a quarter of a pace wide. "Sketched" land is what your loops made, before it was
roughened, so its shore can be a few paces from the one on the map.

### Following the directions ends exactly at the chest

A diagonal pace is as long as any other, so whole paces can't reach every spot. The page therefore
buries the chest where the paces end, which is within a pace of the stroke's end. If that's on the
shore or just off it, the chest first moves a few paces inland, on the nearest island. A stroke
that went on past that spot is cut short there, and stays so if you carry the trail on from the X. The
legs follow all of it only if no way is found otherwise. The pen is read every half pace, so a stroke
can end that far from where you lifted it.

- **Proved:** every leg is a whole number of paces, the legs join up, and adding them to the start
  gives exactly the chest. A pace is the same length on all eight headings, to one part in 10,000.
- **Proved:** the trail starts within 2 paces, across and down, of the stroke's start, and ends within
  6 of its end. A start or an end that's on sketched land stays on that island.
- **Proved:** the chest is within one pace of a stroke's end that's well inland, which means that it
  has sketched land for a pace and a quarter all round it.
- **Proved:** the function that cuts a stroke short leaves one that ends well inland as it is.
- **Proved:** with 4 points, every leg goes north, east, south or west.
- **Proved:** a leg is rowed only if it passes over a cell of water, even once the coast is roughened.
  For a diagonal pace, that's any cell of the square that it cuts across.
- **Proved:** with no Keep out patches, a stroke is refused only if it never gets more than 3 paces
  from its start, or doesn't end well inland. It's said to end in the water only if no sketched land
  is within 2½ paces.
- **Checked on every call:** the search for legs isn't proved, so its trail is used only if it keeps
  to the compass, walks clear of the water, and ends by the chest's spot, on its island. Otherwise the
  page makes plain stairs of short legs, which are proved to get there if the stroke ends well
  inland.
- **Only tested:** that the search seldom needs the stairs, that a stroke which ends nearer the shore
  gets a trail, that the middle of the trail keeps within 8 paces of your stroke, and that the words
  and the drawing match the legs. Tests follow the written words with trigonometry of their own.
- **Only tested:** that each rowing leg crosses drawn water, whether it's from the search or the
  stairs, and that a stroke which ends just offshore goes to the nearest island.
- **Only tested:** that a stroke which ends on the shore, or just past it, is walked as simply as one
  that ends at the chest, and that cutting it short doesn't get it refused.

### No leg comes within half a pace of a Keep out patch

A patch is a loop and all that it goes round, on land or water. Loops that touch are one patch, which
is a landmark. The eraser takes all of it, and its name. In Play, a move that would touch a patch
isn't made.

A trail that already keeps over half a pace from the patches stays as it is. Any other goes round
them, within 8 paces of your stroke, and takes no boat just for that. If it can't, there's no trail
until the way is clear. It gains a boat only as a last resort, to follow a part of your stroke that's
on or beside the water and about 2 paces or more from every patch.

With either compass, a stroke whose ends are 3 paces from any shore or patch is never blocked if it
keeps 2 paces from every patch. Nor is it blocked by a patch up to 10 paces across that has 4 paces of
open land, or of open water, all round it. [Limits](#limits) says what happens beyond that.

- **Checked on every call:** the searches aren't proved, so no trail is used until it's been measured
  against every loop. The measuring is proved: each leg of a trail that passes starts outside every
  loop, and stays over half a pace from every outline. Telling a loop's inside from its outside is
  only tested, here and in the reasons for refusing a stroke.
- **Checked on every call:** a way round is used only if it keeps the rules above for the flag, the
  chest and the compass, and walks clear of the water. Otherwise the stroke is blocked.
- **Proved:** on a map with no patches, none of this changes a trail or refuses a stroke. Any other
  refusal comes ahead of one about a patch. A stroke is said to start in a patch only if it does, to
  end in one only if it does and starts outside, and to be blocked only if it does neither.
- **Only tested:** that a way round is found when it's promised, has few legs, keeps within 8 paces and
  adds no boat, and that a trail which is clear stays as it is. Tests put careless patches in the way
  of over 800 strokes, and measure the trails with geometry of their own.
- **Only tested:** joining loops into patches, their names, the eraser, the hatching and Play.

### Every step that comes within 2 paces of a patch has a warning, and no other step has one

It's measured from any spot on the leg, walked or rowed, to the patch's edge, and exactly 2 paces
counts. The step ends with a warning for each such patch, as in "Keep out of the flower bed!" They come
in the order that the hunters get that near, and the older patch goes first in a tie. Warnings change
no pace, and no hint.

A warning is part of a clue, so it keeps the next rule too. If a patch could be confused with another,
as two within 12 paces of each other can, its warning has no name: "Keep out of the hatched ground!"
Each further one on that step reads "Keep out of the next hatched patch, too!"

- **Proved:** of the patches in the Names list, a step has one warning for each that it comes within 2
  paces of, and none for any other. A warning is marked to use its patch's name just when the next rule
  allows that, either at the start of the leg or after one of its paces.
- **Only tested:** that every loop you draw is part of a patch in that list. So are the order of the
  warnings, their words, and that each screen and the printout show them. A test paces out the orders
  among careless patches, and measures with geometry of its own.

### A clue names only a landmark that can't be confused with another nearby

- **Proved:** a landmark that's chosen for a clue is within 8 paces of the spot on the trail that it's
  seen from. No look-alike that was found is within 12 paces of either it or that spot, and nothing
  else on the map has its name, even with different capitals. So of all the places of that kind that
  were found, the nearest is the one that's meant. The end of a leg goes without a landmark only if
  none there qualifies.
- **Proved:** the functions that work out a side and a bearing give the hunter's own left or right, and
  the nearest point that the chosen compass has.
- **Only tested:** finding the bays, headlands, lakes and woods, and their look-alikes. A test draws
  120 pairs of twins, and sees that no clue could name either.
- **Only tested:** putting the chosen landmarks, sides and bearings into words. A test paces out 200
  sketches with each compass, and checks every hint.

A look-alike is any named place of the same kind. A cove, cape or pond that has no name counts too,
if it bends two thirds as sharply, or is two thirds as wide. Clues never name islands. All Keep out
patches are of one kind, and are measured from spots every half pace along their outlines. The Names
list says which places have a look-alike or a namesake.

### An island's name keeps off the hatching when there's open ground for it nearby

A name that would be on the hatching moves to a clear spot on its own island, a few paces from the
patch if there's room. It goes on the water beside the island if that's much nearer or clearer, and it
never moves onto another island. If there's no such spot, it stays.

- **Only tested:** tests draw patches over the islands' names on 20 careless maps, and measure one name's
  letters in Chromium.

### The compass rose hides nothing while the sheet has a free spot for it

The rose and its letters keep off every lake, landmark and patch, the flag, the trail with its numbers,
the X, and any bay or headland that a clue names. It goes to a corner of the open sea if it can, and
otherwise anywhere on land or water. It may float in a lake that shows all round it.

If no spot is free, the rose is still drawn, at its full size. It goes where it covers least of the
lakes' shores and of those bays and headlands, and then least of the rest, which is all drawn on top of
it. Spots are tried half a pace apart, so one that's a very tight fit may be missed.

- **Only tested:** tests crowd about 50 islands and look for a free spot by themselves, move a pond
  round an island that fills the sheet, and measure the rose on each screen in Chromium.

### Hunters who are afloat on a lake are never told that it lies in some direction, or close by

They're afloat where the map shows that lake's water. A hint that names it there reads "Begin aboard
the ship, on NAME" or "Stop on NAME". A hint in passing is read for the whole leg, so it's "across
NAME" if any part of the leg is on that water. On land, even on an islet, a lake is like any other
landmark.

- **Only tested:** a test paces out 200 trails among lakes, islets and ponds on islets, and checks
  every hint against the drawn shores.

### No hint puts a landmark on the left or the right of a leg that goes through it

Dabs of woods, rocks or hills touch if they're within 4½ paces. A hint in passing says "through NAME"
if the leg goes between two that touch, or if one of its paces ends within a pace of a dab.

- **Only tested:** a test paces out 150 trails among crooked hedges, and checks every hint against the
  dabs.

### The name of a place that you removed is on no other place, and in no clue

A landmark, a lake or an island keeps your name for as long as any of it is left. When you erase, fill
in or drown the whole of it, the name goes too, and Undo brings both back. A lake has gone once it's
too small for a name, you've let the sea into it, or its island has gone. One that only roughening
opens to the sea gets its name back. Of two places that you join, the newer name wins.

- **Only tested:** a test draws, dabs and erases at random, and follows what each place becomes. Others
  take a lake away in each of those ways.

### A name that you gave to a bay or a headland is on the map or in the Names list

It stays until you type over it, forget it, undo it or start a blank map. If its place goes, or moves
over 5 paces, the name waits at the top of the list until the place is back, and **Forget** drops it.
A waiting name is on no sheet and in no clue, and is nobody's namesake. Of two names that fall on one
place, the newer wins and the older waits. Clear the newer, and the older has the place.

- **Proved:** when the saved names are matched to places, each name of a bay or a headland either goes
  on a place or waits. It waits only if it's on no place, and the oldest is listed first. Renaming a
  place drops none of these names but its own.
- **Only tested:** that a name you type is saved, goes on the right place, and is kept as you draw and
  erase. So are the rows of the list, Forget and Undo. A test renames, roughens and forgets at random,
  and reads the list back.

### Roughening never joins two islands or puts a walking leg in the sea

Loops that come within about a quarter of a pace of each other are one island.

- **Proved,** at any roughness: there's no dry way between two islands that were sketched apart, even
  across a cell's corner. New land leaves a pace of water before any other island. Each island keeps at
  least one cell. Every spot on a walking leg is on land, and so is the chest.
- **Proved:** a trail's paces depend only on the stroke, the sketched land, the patches and the
  compass, so roughening changes none.
- **Only tested:** turning loops into cells, that the coast does get rougher, and that landmarks are
  left standing. So is the drawn shore. Tests read it back on 60 crowded maps, to see that each island
  keeps at least a square pace and is apart from the rest, and under the trails from 3,000 strokes, to
  see that the walks and the chest are inside it.

Roughening can shrink an islet a good deal. It can also change which bays and headlands there are, and
so which ones the clues mention. A wreck that's put where the sea has bitten into the land moves out
to the water that was sketched.

### Every walking leg keeps a cell, a quarter of a pace, from the sketched water

Only the fallback stairs may walk closer, and they still stay on land.

- **Checked on every call:** the search's trail is used only if it keeps that far away. It's proved
  that any trail but the stairs has land in the cell under each spot of a walk, and in all eight round
  it.
- **Only tested:** that the search keeps that far away by itself, so the check never forces the stairs.

## Limits

- **A tight way round may be missed.** Beyond what's promised above, a trail gets through if whole
  paces can thread the way without straying 8 paces from your stroke. A gap between patches has to be
  over a pace wide, and one between a patch and the shore about a pace. One that's under 2 paces may
  be missed, most of all with 4 points, or take many short legs. A fence that reaches 7½ paces to
  both sides of a straight stroke blocks it. A patch's width is measured the longest way across it.
- **A stroke that starts or ends right beside a patch may be blocked.** To get clear, the flag moves
  about a pace and a quarter at most, across and down, and the chest stays within a pace of its spot.
  Neither is moved over a fence.
- **Roughening may cut a narrow neck that the trail doesn't use,** and does on about one careless
  sketch in eight. The pieces share a name, and the eraser takes them all.
- **A saved map isn't frozen.** Only the sketch is saved, so a new version of the page can give it
  different legs, coasts or clues. Print its three sheets together.
- **A rowing leg may run along a beach,** so long as it crosses water. About one trail in 400 rows 5 or
  more paces on the very edge of the land.
- **The hunters' map has the answer map's coast and lettering,** which faintly hint at the trail. The
  coast is unbitten where the trail walks, and names, skulls and the rose keep clear of the trail and
  the X.

## The code

| In site/src | |
|-|-|
| rules/ | Plain functions, with all the claims. hunt.stet is the place to start |
| drawing/ | The map as SVG, and where its names go |
| desk.stet | The map that's being made, with its saving and undo |
| editor/, sheets/, play/ | The screens |

The page uses Stet's look, icons, tabs, tooltips, shortcuts, undo and zoomable. The drawing board and
the Play map aren't zoomable: a drag on the board has to draw, and Play's map is steered by buttons.
There's no toast or "Are you sure?" dialog, since advice belongs under the map, and the last 200
changes can be undone until the page is closed or another tab changes it.
