# A Cave Drop by Drop

A slice through a limestone hill, drawn in the browser by WebGPU. A hundred thousand years pass in four minutes. The more stone a drop of rain takes up, the further it turns from blue to gold. Cracks widen into shafts, and the current under the water level hollows out a gallery. When the river drops and the gallery drains, drips hang it with banded stalactites, mounds, columns and curtains. An ice age comes and goes overhead.

    stet run     # serves it at http://127.0.0.1:8080
    stet test    # runs the tests, of which those that look at the picture take a few minutes
    stet prove   # proves the claims

## What you can do
- **Scratch a crack** down from the grass, and the rain pours in. Under water, a crack that touches the current and heads for the spring draws the current along it.
- **Lay clay** to keep one part of a roof dry, and to gather its water into one great column. The eraser rubs out clay and cracks.
- **Drag the water level** by its handle. The river cuts down by itself until you do.
- Hold a **cloudburst** over one spot, stand **lamps** in the chambers, and **zoom in** on the bands. In the cave, the pointer is a torch.
- **Fell the woods,** by the button or T, and the rain is a weaker acid. The same button and key plant them again.
- Pause, run four times as fast, or start again, from an old gallery or from solid rock.
- **Go to any year** by tapping or dragging the timeline, which has a mark for each deed. Left and Right go 1,000 years, and Home goes to year 0.
- **Undo** a deed or a Start again, by the button, Ctrl+Z or Cmd+Z, and so on back to when the page opened.
- With **only a keyboard**, W, A, S and D move a crosshair, which pushes the view along at the window's edge. Shift drags the tool, and E taps with it, or brings a cloudburst and ends it. The keyboard button lists all the keys.

## Her story
Her **story** is its start and her deeds, each at its moment. A **deed** is one whole stroke, cloudburst, lamp stood or taken, drag of the water level, felling or planting. The same story at the same year has the same woods and the same cave, however she got there.

- **Key presses make one deed** if they do the same kind of thing, under a second apart, with no other deed between them. Up and Down are one kind, and so is each tool. But each felling and each planting is a deed of its own, and T makes just one however long it's held.
- **These aren't deeds:** looking about, changing pace, a tap or stroke that makes or removes no crack or clay, a tap with the lamp that neither stands nor takes one, and pushing the water against its limit. A stroke becomes a deed at its first mark, and Crack makes none in the open cave, where there's no stone. A finger brings a cloudburst only once it has moved or stayed a quarter of a second, so that a pinch brings none.
- **A press on the title, remark, figures or hint,** or on their panels, uses no tool until it's dragged.
- **While the list of keys is open,** Up and Down scroll it, and the pointer doesn't reach the rest of the page. A press outside it only closes it, as Escape and Tab do. The other keys work as usual.
- **She arrives paused,** at the first step that isn't before the year she chose. A step is seven years. What she did in a year has already happened when she arrives in it.
- **A year up to 100,000 that the story has shown comes within two seconds.** The page hurries to any other, and she can do no deed on the way. Choosing a pace stops it where it is, unless it's within 1,050 years of the end. Left and Right count from the year that she's making for.
- **A deed happens again** as time passes its mark. A new one drops all later deeds, and ends one that's being replayed. It doesn't end one that she's still doing, as when she moves the water or fells the woods under a cloud that she holds. Going to a year, Undo and Start again do.
- **Undo returns her to the moment before,** paused, with the story as it was then, dropped deeds included. There's no redo.
- **The years may come slowly in a story that's many undos back.** The page holds on to the last 200,000 years or so that her deeds and fresh starts have dropped, and always to all that the latest one dropped. An older story still comes back exactly, but the page hurries to its years as if they were new.
- **The story is kept in her browser,** and a reload plays it from year 0, with nothing to undo. All that she has done is kept when she reloads, closes or leaves the tab, even in mid-deed. A browser that crashes may lose the last of it. If it can't be read, the page opens as on a first visit. If it can't be kept, the page says so and plays on. Of two tabs, the last to change its story is kept, and neither disturbs the other.

**Left running, the page's memory levels off** from about year 125,000. It's 30 MB as it opens, and nearly all the rest is snapshots of the cave, one for each 1,050 years. Years in which she draws, or which have over 6,000 drops, have more snapshots, and so take more. These figures are Chromium's, for the page's own values, and leave out the GPU. For the last column, she went back to year 700, pressed T twice and ran on to 130,000, until the snapshots that are held for Undo stopped growing.

| Old gallery | Year 100,000 | Year 130,000 | With Undo's snapshots |
|-|-|-|-|
| Left alone | 175 MB | 215 MB | 520 MB |
| Felled, with clay from (380, 60) to (380, 399) | 340 MB | 395 MB | 860 MB |

## How it behaves
- **Above the water level, dammed water leaves its hollow as a puddle would,** by the lowest lip that lets it out, on whichever side that is. Between ways out that are equally low, it goes toward the spring. A drop on level clay that's within 30 cells of an edge isn't dammed, and runs to the nearer one.
- **A current that meets clay goes round it under water** wherever such a way leads on to the spring, even if it's the longer way. Only where there's none does it rise above the water level, to cross the dam at its lowest lip. The level itself doesn't rise behind a dam, so those drops are seen to climb. Under water it hollows out a passage all the way round, as long as its drops have room.
- **A lamp that she takes stays away** for the rest of the story. Its place counts as lit whenever lamps are stood by themselves, and she can still stand one there herself. Chambers elsewhere get their lamps as they open.
- **A drop is full at 25,000 grains, or at 5,000 while the woods are down.** That goes for rain, cloudbursts and the current alike, from the moment that she fells or plants them, and as much rain falls as before. Every story starts with its woods standing.
- **A drop that has over 5,000 grains when the woods come down keeps them,** and takes no more until it has room. It still leaves dripstone, and carries the rest out at the spring.
- **There are at most 14,000 drops at once.** While they're all on their way, no more rain or current sets out, and the page doesn't say so. Water lingers behind clay and in a felled hill's thin galleries. Over 100,000 years, no hill that was tried reached the limit by cracks, a felling and one wall of clay, or by a felling and a cloud. These old galleries did, with walls from the grass to the shale:

  | Walls, by column | Woods | Rain lost | Current lost |
  |-|-|-|-|
  | 380, under a cloud that's held at 150 throughout | felled | under 1% | 1% |
  | 200, 380 and 500 | standing | under 1% | 2% |
  | 380 and 500 | felled | 2% | 8% |

- **Groundwater that would rise in clay** rises just upstream of it. It's lost only if the clay reaches from there to the left edge.
- **While the woods are down,** there's a stump in place of each tree, in the ice age too. The remark is about the woods, unless the hill is draining.
- **An empty drop is blue, and one with 4,000 grains is gold.** The gold goes on deepening up to 25,000, whether or not the woods stand.
- **Water that clay seals in is squeezed out** through the clay, as is a drop that clay is laid on. Otherwise one pocket could gather all the drops that there are, and the rain would stop.
- **Only seepage leaves dripstone.** A stream down a crack doesn't, so a crack from the grass makes a waterfall and not a column.
- **A stream keeps to any straight crack that falls at least one row in three columns,** until it meets a chamber, clay, the water level or the crack's end. A slanting one becomes a low passage, since the stream wears its roof and not its floor. The shaft that a stream sinks from a crack's end counts as a chamber, and in time swallows the end of the crack.
- **A flatter crack may lose its stream.** Those that were tried kept it down to one row in six columns, and nearly all lost it from one in eight. The stream then soaks into the rock where the crack runs level for over 16 cells. It's seepage from there, and builds columns below until it has sunk a shaft of its own.
- **Runoff goes down only at a crack.** Once that's rubbed out, most of it passes over the open shaft.
- **With under 100,000 grains of dripstone,** the remarks don't speak of dripping, bands or columns. They say that dripstone needs a chamber with air in it.
- **The water's handle stays in the window,** clear of the other controls. While it waits at an edge, a drag still moves the water as far as the pointer goes.
- **Start again doesn't ask first,** since it can be undone.
- **"Until it can hold no more" is a limit.** Not every drop fills, since the pores along its way may be spent. Left alone under its woods, the median drop comes out of the rock with about this many grains:

  | Start | Years 0 to 10,000 | Years 90,000 to 100,000 |
  |-|-|-|
  | Solid rock | 25,000 | 12,000 |
  | Old gallery | 6,000 | 4,000 |

## Limits
- A 29th lamp puts out the oldest, and none comes by itself once there are 20, counting hers. Two can share a place, so one that she takes may seem to stay.
- A second finger doesn't work Pause or Undo, and a finger that slides before a pinch draws with her tool.
- A crack under water draws only a current that it touches.
- A held P repeats, flipping between Pause and Play. The letter keys need a Latin layout.
- Memory may pass 440 MB, as the table under "Her story" shows.

## The rules
Stone is counted in whole grains, and only site/src/hill.stet can move one. The compiler checks that nothing in the page asks it to but a drop's own step.

### Proved
The proofs are about the world and her story. That the controls ask for the right thing, that each deed in the story is then played, and that the page shows the result are only tested.

- **The total.** Solid stone, the stone in the drops and the stone carried out always add up to what the story began with. That holds whatever the water or the guide does, through any journey, Undo or reload. The page's four figures are those three and their total. The proof assumes that the hillside can be made, which is tested for both starts.
- **Undo** gives back exactly the story that she had before her latest deed or Start again, and so on back, except that a cloud she was holding ends there. It pauses her and sets off for that year. Nothing else changes what Undo will give back. Where one deed ends and the next begins, and that she reaches that year, are only tested.
- **Her deeds.** In a story that's in order of year, a new deed drops all later ones and keeps all earlier ones. Going to a year, changing pace and letting time pass don't change her deeds, unless she's holding a cloud. She can do no deed on her way to a year. A stroke, a tap with the lamp or a push of the water that's found to change nothing begins no deed and drops none. Finding that is only tested. That a stroke, cloud, lamp or drag of the water is recorded as she made it is only tested.
- **A snapshot loses nothing.** The world comes back with the same woods, cells, drops, lamps, visitors, bats and rolls of the dice to come. That the right snapshot is chosen is only tested.
- **The remarks** don't speak of dripping, bands or columns while the hill has under 100,000 grains of dripstone, and don't say that it needs air once it has that many. The remark is about the woods exactly when they're down and the hill isn't draining.
- **The woods** stand in a new world, and as it runs only a felling or a planting changes them. Either takes effect at once and changes nothing else, so no drop loses a grain by it. Unless she's on her way to a year, each time that she asks for one is a new deed in that year, and leaves her pace alone. That it leaves her cloud alone is only tested.
- **The drops.** Each has a load of its own, which no other drop can change. A drop starts out empty, and never vanishes with stone in it.
- **The spring.** Stone is carried out only by a drop whose journey ends in the river, under water and beyond the cliff top. That none of the cliff's rock counts as river is only tested.
- **Dissolving.** Water dissolves rock only while it has room for more. Nothing raises a drop's load past 25,000 grains, or past 5,000 while the woods are down. Dripstone goes before the rock under it, and limestone never grows back. Where a drop takes its stone from, and how much it takes, are only tested.
- **Seeping.** A seeping drop takes some stone from each pore that it tries, unless the drop is full, the pore is spent or clay is in the way. That never turns rock into a hole.
- **Dripstone** forms only in a cell that has air on one of its four sides, and never under water or in clay. Air is a cell above the water level that's less than half full and isn't clay. That a drip does leave some, and not in mid-air, is only tested.
- **Clay.** No drop starts in clay. None moves into or across it, unless it's already buried or is found to be sealed in. No drop takes or leaves stone in clay or through it, though water that gets round a bed dissolves the rock beneath. No drop moves off the grid. Finding what's sealed in, and finding it afresh when the clay or the level changes, are only tested.
- **Lamps.** The place from which she takes a lamp is remembered for the rest of her story, and no lamp is stood by itself near it. It's only tested that "near" is 40 cells, that no lamp is moved that near to make way for a mound, and that other chambers do get lamps.
- **Nothing else changes.** When a drop takes or leaves stone, only that drop and that cell's stone change. Cracks, clay and the water level neither add stone nor remove it. Moving stone, scratching a crack and laying clay don't move the level.

### Checked as it runs
Types keep each cell from overflowing, the water level on the grid and each deed at the end of a step. Where the compiler hasn't proved that, or an index, it's checked at run time.

### Only tested
- **That the same story at the same year has the same woods and the same cave.** Whole worlds are compared with a plain replay that has no snapshots, after random deeds, journeys, undos and fresh starts.
- That a story which an older page kept opens with all its marks. Its cave may differ a little from the one that page showed, and so may the lamps, so that a tap which took one there may stand one here. Left alone to year 100,000, either start is within 2% of that page's stone out at the spring, and 10% of its dripstone.
- How much a felling slows the cave, that as much rain falls and as much current sets out, with a wall of clay too, the stumps, and the button and T, by a second finger too.
- Which strokes mark nothing, and that the list of keys and a press on the page's words do no deed.
- The timeline and its marks, keeping the story, as she leaves too, and reading it back, two tabs, and that no trails are left after a journey.
- That a year which has been shown comes within five frames of hurrying, and that the number of snapshots levels off.
- Where the water goes: that cracks become shafts, that a stream keeps to its crack, that clay sheds water, that a passage opens to the spring, round clay too, and that every drop gets out. That no drop climbs higher than it must is tested against a plain flood, in drawn tangles and mazes of clay.
- How full the rain gets, as in the table above, and the shapes of stalactites, mounds, columns and curtains.
- The controls, including each tool by the keys alone, pinching, scrolling and dragging the view, a stroke or a drag of the water level while zoomed in, and where the water's handle waits.
- The color of a drop at every hundredth grain, and that the picture shows gold drips and a blue stream.
- The rest of the lamps, the visitors, the bats, the page's text and the picture, and that the painter hears of every cell that changes.

The page's pace, its memory and its journeys have only been measured by hand, in Chromium with drawing turned off. There a year that had been shown came within 0.6 s, on the felled hill with a wall too, or 0.9 s in a hill striped with 55 walls of clay. A first journey to year 100,000 took about 40 s. With the woods down there are more drops on their way, and that journey through the old gallery took about 30% longer, or 100 s in all with the wall. The tests don't look at the hint's contrast, the rain in the sky, the clouds, the fossils or the shadows. The picture has only been seen on Chromium's software GPU.

It's a toy, and not a geologist's model. Stalactites are slender and the slice is thick, so a grain of dripstone covers six times as much of the picture as a grain of limestone. Water runs past a column and isn't dammed by it, and nothing ever collapses.

## The code
It's all in site/src. The world runs on the CPU, and draw/ has the shaders, which only read it.

| For | Read |
|-|-|
| The rules | hill, cell, grid, tally |
| A step of the world | world, water, climate |
| A drop's journey | drop, and then descent, stream, river, clay, drainage, erosion and dripstone |
| The hillside and who's in it | land, hillside, brush, lamps, tour, bats |
| Her story, Undo and going to a year | story, player, and then deeds, history, replay, album, packing and keeping |
| The page | app, session, hand, toolbar, tools, keys, crosshair, readout, timeline, remarks, camera |
| The picture | draw/painter, and then the rest of draw/ |

The page uses Stet's look, icons, menus, floating panel, tooltips and shortcuts, with extra/gestures and the zoom rules and buttons of extra/zoomable. It leaves out the `Zoomable` frame, which would enlarge the canvas's pixels and take the drags that the tools need. The list of keys isn't a `Popover`, which would pass on the press that closes it. It has no dialog or toast, since the guide's remarks stay in one place, as does the notice that the story can't be kept, and nothing needs an answer. The timeline is the browser's own slider. It leaves out extra/undo, which would keep a whole copy of the story for each deed, and `storage.slot`, which would take in each story that another tab saves.
