# Treasure Map Ink

This page is for a parent who's planning a treasure hunt. You sketch some islands, dab in woods and
rocks, and draw the way to the chest. The page roughens the shores, names the bays and headlands,
and turns your stroke into compass directions. Out come an aged map without the trail, a sheet of
directions and an answer map.

Every hunt keeps the three rules of SPEC.md:

1. Following the whole paces and the stated directions ends exactly at the chest.
2. A clue names only a landmark that can't be confused with another nearby.
3. Roughening a coast never joins two islands or puts a walking leg in the sea.

## Running it

It's written in Stet, whose pages are experimental, and it has been tried only in Chromium.

    stet run --watch    # serves it at http://127.0.0.1:8080, and needs Node 22.15 or later
    stet test           # runs the tests, some of them in Chromium
    stet prove          # proves the claims
    stet release        # writes the site to site/dist

## Making a hunt

The page opens on a finished map. Change that, or press **Blank map**.

1. Draw loops with **Island**, and carve bays, lakes and straits with **Water**.
2. Dab in landmarks. Under **Names** you can call one "the apple tree", to match a real garden.
3. Draw a **Keep out** loop round anywhere that children mustn't go. A straight stroke is a fence.
4. Draw the **Trail** from the start to the chest. Where it crosses water, the hunters row.
5. **Print all three**, or save either map as SVG. **Play** lets someone follow the directions on
   the screen, and dig.

The map is 100 paces by 70, with 5 to a square. For a small garden, make a pace one heel-to-toe
step. For young children, set the compass to 4 points. To draw by keyboard, focus the map, move with
the arrows (Shift goes faster), and put the pen down or lift it with Space. Escape drops a stroke,
and Ctrl+Z undoes one.

### An example

Positions are paces east and south of the top left corner, and each loop is a rectangle.

1. Press **Blank map**, set **Ragged coasts** to 0, and draw an island from (10,10) to (90,60).
2. Draw the trail from (20,35) to (80,35).
3. Carve a lake from (40,25) to (60,45), and name it "the pond".
4. Draw a Keep out patch from (66,33) to (70,37), and name it "the flower bed".

The **Directions** sheet then says:

> The way to the chest: 42 paces on foot and 22 by boat
>
> Begin at the red flag.
>
> 1. Walk 19 paces east. Stop close by the pond.
> 2. Row 22 paces east, and go ashore. Look east to see the flower bed.
> 3. Walk 2 paces east. To the west you will spy the pond.
> 4. Walk 7 paces south-east. Stop with the flower bed to the north. Keep out of the flower bed!
> 5. Walk 7 paces north-east. Look west to see the flower bed. Keep out of the flower bed!
> 6. Walk 7 paces east.

## The three rules, and what's proved of them

A rule is only tested unless it's said to be **proved** or **checked on every call**. The proofs are
about the numbers behind the map, and not about reading your pen, drawing or wording. It isn't
proved that the page always finishes its work without an error.

Land is kept as cells a quarter of a pace wide. "Sketched" land is what your loops made before it
was roughened, so its shore can be a few paces from the one on the map. A spot is "well inland" if
it has sketched land for a pace and a quarter all round.

### 1. The directions end exactly at the chest

Whole paces can't reach every spot, so the page buries the chest where they end. The pen is read
every half pace, so a stroke can end that far from where you lifted it. If your stroke ends on the
shore or just off it, the chest first moves a few paces inland, on the nearest island. The stroke is
then cut short there, and the legs follow all of it only if no way is found otherwise.

A stroke that begins on the X carries the trail on, and the old stroke stays cut short. If the X is
beside the flag, a stroke from the flag does that too, and doesn't replace the trail.

These are **proved**:

- Every leg is a whole number of paces, the legs join up, and adding them to the start gives exactly
  the chest. A pace is the same length on all eight headings, to one part in 10,000. With 4 points,
  no leg is diagonal.
- The trail starts within 2 paces, across and down, of the stroke's start, and ends within 6 of its
  end. A start or an end that's on sketched land stays on that island.
- If a stroke ends well inland, the function that cuts strokes short leaves it as it is, and the
  chest is within a pace of its end.
- A leg is rowed only if it passes over a cell of water, even once the coast is roughened. For a
  diagonal pace, that's any cell of the square that it cuts across.
- With no Keep out patches, a stroke is refused only if it never gets more than 3 paces from its
  start, or doesn't end well inland. It's said to end in the water only if no sketched land is
  within 2½ paces.

The search for legs isn't proved, but is **checked on every call**. Its trail is used only if it
keeps to the compass, walks clear of the water, and ends by the chest's spot, on its island.
Otherwise the page makes plain stairs of short legs, which are proved to arrive if the stroke ends
well inland.

It's **only tested** that the stairs are seldom needed, that the trail keeps within 8 paces of your
stroke, and that the words and the drawing match the legs. Tests also check that a stroke which ends
by the shore gets a trail, as simple as if it ended at the chest.

### 2. A clue names only what can't be confused

A look-alike is any named place of the same kind, and all Keep out patches are of one kind. A cove,
cape or pond with no name counts too, if it bends two thirds as sharply or is two thirds as wide.
Clues never name islands. The Names list says which places have a look-alike or a namesake.

These are **proved**:

- A clue's landmark is within 8 paces of the spot that it's seen from. No look-alike that was found
  is within 12 paces of either, and nothing else on the map has its name, even with different
  capitals. The end of a leg goes without a landmark only if none there qualifies.
- A side is worked out as the hunter's own left or right, and a bearing as the nearest point of the
  chosen compass.

Finding the places and their look-alikes is **only tested**, and so is the wording:

- Hunters are "on" a lake wherever the map shows its water under them, and it's never "close by" or
  in some direction. A hint in passing says "across" if any part of the leg is on its water. From
  land, even an islet, a lake is like any other landmark.
- Dabs of woods, rocks or hills touch if they're within 4½ paces. A hint says "through", and gives
  no side, if the leg goes between two that touch, or one of its paces ends within a pace of a dab.

### 3. Roughening joins no islands, and wets no feet

Loops that come within about a quarter of a pace of each other are one island. Roughening can shrink
an islet a good deal, and change which bays and headlands the clues mention. A wreck that's put
where the sea has bitten into the land moves out to the sketched water.

These are **proved**, at any roughness:

- There's no dry way between two islands that were sketched apart, even across a cell's corner. New
  land leaves a pace of water before any other island, and each island keeps at least one cell.
- Every spot on a walking leg is on land, and so is the chest. Any trail but the stairs also walks a
  whole cell from the sketched water, since that's checked on every call.
- The paces depend only on the stroke, the sketched land, the patches and the compass.

It's **only tested** that loops become the right cells, that the coast gets rougher, and that
landmarks are left standing. So is the drawn shore: each island keeps a square pace and is apart
from the rest, the walks and the chest are inside it, and each rowed leg crosses drawn water.

## The other rules

### Keep out patches

A patch is a loop and all that it goes round, on land or water. Loops that touch are one patch,
which is a landmark, and clues measure to it from spots every half pace along its outline. Ground
that's only ringed by fences is open, so a trail may lie inside it but can't leave. In Play, a move
that would touch a patch isn't made.

**No leg comes within half a pace of a patch.** A trail that's already clear stays as it is. Any
other goes round, within 8 paces of your stroke, or else there's no trail until the way is clear. It
takes no boat just to get round, and gains one only as a last resort, where your stroke is on or
beside the water and about 2 paces or more from every patch. With either compass, a stroke whose
ends are 3 paces from any shore or patch is never blocked if it keeps 2 paces from every patch. Nor
is it blocked by a patch up to 10 paces across, the longest way, that has 4 paces of open land, or
of open water, all round it.

- The half pace is **checked on every call**, by a measurement that's proved, though telling a
  loop's inside from its outside is only tested. A way round is also checked against the rules above
  for the flag, the chest, the compass and the water. Finding one is **only tested**.
- It's **proved** that a map with no patches is unaffected, and that any other refusal comes ahead
  of one about a patch. A stroke is said to start in a patch only if it does, to end in one only if
  it does and starts outside, and to be blocked only if it does neither.

**Each step warns of the patches that it comes within 2 paces of, and of no others.** Exactly 2
paces counts, from any spot on the leg, walked or rowed. Warnings come in the order that the hunters
get that near, with the older patch first in a tie, and they change no pace or hint. If a patch
could be confused with another, its warning has no name: "Keep out of the hatched ground!" Each
further one on that step reads "Keep out of the next hatched patch, too!"

- It's **proved** that a step has one warning for each such patch in the Names list, and no other. A
  warning is marked to use the name just when rule 2 allows that, at the leg's start or after one of
  its paces. Joining loops into those patches is **only tested**, as are the order and the words.

### Your own names

**A name stays on what's left of its place, and once that's gone it's on no place and in no clue.**
When you erase, fill in or drown the whole of a landmark, a patch, a lake or an island, its name
goes too, and Undo brings both back. A lake has gone once it's too small for a name, you've let the
sea into it, or its island has gone. Of two places that you join, the newer name wins, and the older
comes back if you part them again.

A bay's or a headland's name stays until you type over it, forget it, undo it or start a blank map.
If its place goes, moves over 5 paces or has a newer name, it waits at the top of the Names list
until the place is back or the newer name is cleared. **Forget** drops it. A waiting name is on no
sheet and in no clue, and is nobody's namesake.

- It's **proved** that each saved name of a bay or a headland either goes on a place or waits, and
  waits only if it's on no place, oldest first. Renaming a place drops none of these names but its
  own. The rest is **only tested**.

### The eraser

A tap or a rub takes only the first of these that it touches. This is **only tested**.

1. It takes any landmarks whose middles are within 1.7 paces.
2. It takes the trail, by its line, its flag or ship, its X or a step's number.
3. It takes the whole of a patch, by its hatching or its skull.
4. It takes a landmark by the edge of its picture.
5. A tap on bare land, or on lettering there, takes the whole island. A rub there takes nothing.

### The compass rose and the lettering

**The rose hides nothing while the sheet has a free spot.** It keeps off every lake, landmark and
patch, the flag, the trail with its numbers, the X, and any bay or headland that a clue names. It
goes to a corner of the open sea if it can, and otherwise anywhere, even in a lake that shows all
round it. With no free spot, it keeps its size, and goes where it covers least of the lakes' shores
and of those bays and headlands, and then least of the rest, which is drawn on top of it.

**An island's name keeps off the hatching.** It moves to a clear spot on its own island, a few paces
from the patch if there's room, or onto the water if that's much nearer or clearer. It never moves
onto another island, and it stays if there's no such spot. Both of these rules are **only tested**.

## Limits

Trails and coasts have these limits.

- A tight way round may be missed. A gap between patches has to be over a pace wide, and one by the
  shore about a pace. One under 2 paces may be missed, most of all with 4 points, or take many short
  legs. A fence that reaches 7½ paces to both sides of a straight stroke blocks it.
- A stroke that starts or ends right beside a patch may be blocked. To get clear, the flag moves
  about a pace and a quarter at most, across and down, and the chest a pace. Neither moves over a
  fence.
- A rowed leg may run along a beach, so long as it crosses water. About one trail in 400 rows 5 or
  more paces on the very edge of the land.
- Roughening may cut a narrow neck that the trail doesn't use, and does on about one careless sketch
  in eight. The pieces share a name, and the eraser takes them all.
- Island doesn't fill a bite that roughening made.
- The hunters' map faintly hints at the trail. The coast is unbitten where the trail walks, and
  names, skulls and the rose keep clear of the trail and the X.

Names and ornaments have some too.

- A name that's typed for a moat can go to the pond inside it, and wipe out that pond's name.
- While roughening has opened a lake to the sea, its name is hidden, or can show on another lake
  within 5 paces. It comes back with its lake.
- A straight causeway, or a straight coast with a lake behind it, can be named as a headland.
- An island's name in Cyrillic can keep a letter on the hatching.
- The rose is tried at spots half a pace apart, so a very tight fit may be missed.

So do saving and playing.

- The browser keeps one map, and only its sketch, so a new version of the page can give it different
  legs, coasts or clues. Print its three sheets together.
- **Blank map** doesn't ask first, and also resets the title, Ragged coasts to 6 and the compass to
  8 points. One Undo brings it all back, but after a reload the old map is lost. Undo keeps the last
  200 changes, until the page is reloaded or closed, or another tab changes the map.
- A vertical tab that's pasted into the title breaks the saved SVG.
- Play starts over whenever you look at another screen.

## The code

| In site/src | What's there |
|-|-|
| rules/ | These plain functions have all the claims. Start with hunt.stet. |
| drawing/ | This draws the map as SVG, and finds room for its names. |
| desk.stet | This holds the map that's being made, with its saving and undo. |
| editor/, sheets/, play/ | These are the screens. |

The page uses Stet's look, icons, tabs, tooltips, shortcuts, undo and zoomable. The drawing board
and the Play map aren't zoomable, since a drag on the board has to draw, and Play's map is steered
by buttons. There's no toast or "Are you sure?" dialog, since advice belongs under the map, and
changes can be undone.
