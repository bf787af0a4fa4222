# A Cave Drop by Drop

This web page lets a cave guide show her visitors how a cave forms, with a hundred thousand years passing in four minutes. She can crack a limestone hill, lay clay in it, move its water and go back in time. Here and in the code, "she" is that guide. The page needs a browser with WebGPU.

The picture is a slice through the hill. Rain runs down its cracks as **streams**, or soaks through its rock as **seepage**, and dissolves stone on the way. Below the water level it joins the **current**, the groundwater that flows sideways to the **spring** in the cliff. The current hollows out a long cave, called a **gallery**. When the river drops and the gallery drains, seepage drips into it and leaves **dripstone**, as banded stalactites, mounds, columns and curtains. An ice age comes and goes overhead.

## Give a first tour
Run this in the project's folder, and open http://127.0.0.1:8080.

    stet run

1. Press **Pause**, then **Start again**, and choose **Start with an old gallery**. It's year 0, and one dry gallery runs under the woods. The figures at the top right count 1,517,410,651 grains of stone in all, and a **remark** at the top left tells visitors what's happening.
2. Press the **Right** arrow key 21 times. The page hurries to year 21,000, where the current has opened a second gallery under water. The spring has carried out 267,499,553 grains, and the total hasn't changed.
3. Press **Right** 14 more times. In year 35,000 the river has dropped, and the second gallery is dry and has its first small stalactites.
4. Press **Home** to go back to year 0, and **T** to fell the woods. Press **Right** 21 times again. Rain is now a weaker acid, so the spring has carried out only 118,192,078 grains.
5. Press **Undo**. It's year 0 again, and the woods are standing.
6. With **Crack** in hand, drag from the grass down into the middle of the gallery, and press **Play**. Within a few seconds, a blue stream runs down the new crack.

## What is proved, and what is only tested
`stet prove` proves that these hold, whatever the water or the guide does:

- Solid stone, dissolved stone and stone carried out at the spring keep a constant total.
- Water dissolves rock only while it has room for more, and never through clay.
- Dripstone forms only beside air.
- Undo gives back what she had done before.

The rules below that are marked *Proved* give the details, and no other rule is proved. Stone can be moved only by site/src/hill.stet, and the compiler checks that only a drop's own step asks it to. Types keep each cell from overflowing, the water level on the grid and each thing that she does at the end of a step. Where that or an index isn't proved, it's checked as the page runs.

`stet test` runs the tests, which need Chromium and take up to half an hour. These things are only tested:

- The controls ask for the right thing, by mouse, finger and keys, and the page plays it, keeps it and shows the result. Tests read back the words, the figures and the picture's colors, and follow the tour above.
- Going to a year always gives the same cave. After random changes, journeys, undos and fresh starts, whole worlds are compared with a plain replay from year 0.
- The water goes where the rules say, and every drop gets out. How high it climbs is compared with a plain flood, in tangles and mazes of clay.
- The right amount of water sets out, and gets as full as the rules say. Dripstone takes its shapes, and the lamps, visitors and bats keep to their places.

Speed and memory were only measured by hand. No test looks at the hint's contrast, the rain in the sky, the clouds, the fossils or the shadows. The picture has only been seen on Chromium's software GPU.

## The rules
The hill is 720 cells wide and 400 high, and a place is given as (column, row). Stone is counted in whole grains, and time passes in steps of seven years.

### Her controls
- **Crack** scratches a crack, **Clay** lays a bed of clay, and **Erase** rubs out both. **Rain** holds a cloudburst over one spot, and **Lamp** stands or takes a lamp. **Look** drags the view, and a scroll or a pinch zooms it. In the cave, the pointer is a torch.
- **She drags the water level by its handle,** and until she does, the river cuts down by itself. The handle stays in the window, clear of the other controls. While it waits at an edge, a drag still moves the water as far as the pointer goes.
- **She can pause, run four times as fast, or start again** from an old gallery or from solid rock. Start again doesn't ask first, since it can be undone.
- **One button, or T, fells the woods and plants them again.** T acts once, however long it's held.
- **A keyboard is enough.** W, A, S and D move a crosshair, which pushes the view along at the window's edge. Shift drags the tool, and E taps with it, or brings a cloudburst and ends it.
- **The keyboard button lists all the keys.** While the list is open, Up and Down scroll it, and the pointer doesn't reach the rest of the page. A press outside it only closes it, as Escape and Tab do. The other keys work as usual.
- **A press on the title, remark, figures or hint,** or on their panels, uses no tool until it's dragged.
- **A finger brings a cloudburst** only once it has moved or stayed a quarter of a second, so a pinch brings none.

### Deeds and Undo
A **deed** is one whole stroke, cloudburst, lamp stood or taken, drag of the water level, felling or planting. Her **story** is its start and her deeds, each at its moment. The same story at the same year has the same woods and the same cave, however she got there.

- **Key presses make one deed** if they do the same kind of thing, under a second apart, with no other deed between them. Up and Down are one kind, and so is each tool.
- **Each felling and each planting is a deed of its own,** and leaves her pace alone. *Proved.*
- **What changes nothing is no deed, and drops none.** That covers a stroke that makes or removes no crack or clay, a tap that neither stands nor takes a lamp, and pushing the water against its limit. *Proved, but finding that it changes nothing is only tested.* A stroke becomes a deed at its first mark, and Crack makes none in the open cave, where there's no stone.
- **Looking about, going to a year, changing pace and letting time pass are no deeds.** *It's proved that the last three leave her deeds alone, unless she's holding a cloud.*
- **A new deed drops all later ones, and keeps all earlier ones.** *Proved for a story that's in order of year. That a stroke, cloud, lamp or drag is recorded as she made it is only tested.*
- **Each deed has a mark on the timeline, and happens again as time passes it.** A new deed ends one that's being replayed, but not one that she's still doing, such as holding a cloud. Going to a year, Undo and Start again end that too.
- **Undo returns her, paused, to the moment before her latest deed or Start again,** and so on back to when the page opened. The story is exactly as it was, dropped deeds included, except that a cloud she was holding ends there. Nothing else changes what Undo will give back. *Proved, but where one deed ends and the next begins, and that she reaches that year, are only tested.* Ctrl+Z and Cmd+Z undo too, and there's no redo.

### Going to a year
- **She taps or drags the timeline** to go to any year. Home goes to year 0. Left and Right go 1,000 years from the one that she's in or making for.
- **She arrives paused,** at the first step that isn't before the year she chose. What she did in that year has already happened, and no drop's trail is left from the journey.
- **A year up to 100,000 that the story has shown comes within two seconds.** The page hurries to any other. Choosing a pace stops it where it is, unless it's within 1,050 years of the end.
- **She can do no deed on the way.** *Proved.*
- **The page goes back by way of snapshots,** which are copies of the whole world that it takes as it runs. A snapshot loses nothing, down to the rolls of the dice to come. *Proved, but choosing the right one is only tested.*

### Keeping her story
- **Her browser keeps the story,** and a reload plays it from year 0, with nothing to undo. All that she has done is kept when she reloads, closes or leaves the tab, even in mid-deed. A browser that crashes may lose the last of it.
- **If the story can't be read,** the page opens as on a first visit. If it can't be kept, the page says so and plays on.
- **Of two tabs,** the last to change its story is kept, and neither disturbs the other.
- **A story that was kept under older rules for the water opens with all its marks.** Its cave and lamps may differ a little, so a tap that took a lamp then may stand one now.

### Stone
- **The total** of solid stone, stone in the drops and stone carried out is always what the story began with, through any journey, Undo or reload. The page's four figures are those three and their total. *Proved, assuming that the hillside can be made, which is tested for both starts.*
- **Each drop has a load of its own,** which no other can change. A drop starts out empty, and never vanishes with stone in it or moves off the grid. *Proved.*
- **A drop takes stone only until it's full,** at 25,000 grains, or at 5,000 while the woods are down. Dripstone goes before the rock under it, and limestone never grows back. *Proved, but where a drop takes its stone from, and how much, are only tested.*
- **A seeping drop takes some stone from each pore that it tries,** unless it's full, the pore is spent or clay is in the way. That never turns rock into a hole. *Proved.*
- **Not every drop fills,** since pores get spent. Left alone, the median drop comes out of solid rock with 25,000 grains in the first 10,000 years, and about 12,000 in the last. The old gallery's figures are about 6,000 and 4,000.
- **Dripstone forms only in a cell that has air on one of its four sides,** and never under water or in clay. Air is a cell above the water level that's less than half full and isn't clay. *Proved, but that a drip does leave some, and not in mid-air, is only tested.*
- **Stone is carried out only by a drop whose journey ends in the river,** under water and beyond the cliff top. *Proved, but that none of the cliff's rock counts as river is only tested.*
- **The cave grows at a set pace.** Left alone to year 100,000, the old gallery carries out 674 million grains and has 23 million of dripstone, and solid rock 615 million and 7.5 million. The first of each pair must hold to within 2%, and the second to within 10%.
- **When a drop takes or leaves stone, only that drop and that cell's stone change.** Cracks, clay and the water level neither add stone nor remove it. Moving stone, scratching a crack and laying clay don't move the level. *Proved.*

### The woods
- **Every story starts with its woods standing,** and only a felling or a planting changes them. Either takes effect at once and changes nothing else, so no drop loses a grain by it. *Proved.*
- **A felling weakens rain, cloudbursts and the current alike,** and doesn't lessen how much water sets out. A drop that already has over 5,000 grains takes no more until it has room. It still leaves dripstone, and carries the rest out at the spring.

### Cracks and streams
- **Rain that runs over the grass goes down only at a crack,** and widens it into a shaft. Once the crack is rubbed out, most of that rain passes over the open shaft.
- **Only seepage leaves dripstone,** so a crack from the grass makes a waterfall and not a column.
- **A stream keeps to any straight crack that falls at least one row in three columns,** until it meets a chamber, clay, the water level or the crack's end. A slanting crack becomes a low passage, since the stream wears its roof and not its floor. The shaft that a stream sinks from a crack's end counts as a chamber, and in time swallows that end.
- **A flatter crack may lose its stream** where it runs level for over 16 cells. Those that were tried kept it down to one row in six columns, and nearly all lost it from one in eight. The stream is seepage from there, and builds columns below until it has sunk a shaft of its own.
- **Under water, a crack that heads for the spring draws the current along it,** but only if it touches the current.

### Clay
- **Clay keeps water out,** so a bed keeps part of a roof dry, and can gather its water into one great column. Water that gets round a bed still dissolves the rock beneath.
- **No drop starts in clay, or takes or leaves stone in it or through it.** None moves into or across it, unless it's buried or sealed in. *Proved, but finding what's sealed in, and finding it afresh when the clay or the level changes, are only tested.* Such a drop is squeezed out through the clay, or one pocket could gather all the drops and stop the rain.
- **Above the water level, dammed water leaves as a puddle would,** by the lowest lip that lets it out, on either side. Between equally low ways, it goes toward the spring. A drop on level clay within 30 cells of an edge isn't dammed, and runs to the nearer edge.
- **The current goes round clay under water** wherever such a way leads to the spring, even a longer one. It hollows out a passage all the way, as long as its drops have room. Only where there's no such way does it cross the dam at its lowest lip. The level doesn't rise behind a dam, so those drops are seen to climb.
- **Groundwater that would rise in clay** rises just upstream of it. It's lost only if the clay reaches from there to the left edge.

### Lamps
- **Chambers get their lamps as they open.** A place from which she took one counts as lit, though she can still stand one there herself.
- **A lamp that she takes stays away.** Its place is remembered for the rest of the story, and no lamp is stood by itself near it. *Proved, but it's only tested that "near" is 40 cells, and that no lamp is moved that near to make way for a mound.*

### What the page shows
- **An empty drop is blue, and one with 4,000 grains is gold.** The gold deepens up to 25,000, whether or not the woods stand.
- **While the woods are down, each tree is a stump,** in the ice age too.
- **The remark is about the woods** exactly when they're down and the hill isn't draining. *Proved.*
- **With under 100,000 grains of dripstone, the remarks don't speak of dripping, bands or columns.** They say instead that dripstone needs a chamber with air in it, and never say so once there are that many. *Proved, except that saying it instead is only tested.*

### Limits
- **It's a toy, and not a geologist's model.** Stalactites are slender and the slice is thick, so a grain of dripstone covers six times as much of the picture as a grain of limestone. Water runs past a column and isn't dammed by it, and nothing collapses.
- **There are at most 28 lamps,** and another puts out the oldest. None comes by itself once there are 20, counting hers. Two can share a place, so one that she takes may seem to stay.
- **A second finger** works the woods' button, but not Pause or Undo. A finger that slides before a pinch draws with her tool.
- **A held P repeats,** flipping between Pause and Play. The letter keys need a Latin layout.
- **There are at most 14,000 drops at once.** While they're all on their way, no more rain or current sets out, and the page doesn't say so. Water lingers behind clay and in a felled hill. Over 100,000 years, no hill that was tried reached the limit by cracks, a felling and one wall of clay, or by a felling and a cloud. These old galleries did, with walls from the grass to the hill's base:

  | Walls, by column | Woods | Rain lost | Current lost |
  |-|-|-|-|
  | 380, under a cloud that's held at 150 throughout | felled | under 1% | 1% |
  | 200, 380 and 500 | standing | under 1% | 2% |
  | 380 and 500 | felled | 2% | 8% |

- **A first journey to year 100,000 takes about 40 s,** in Chromium with drawing off. In the old gallery it takes 30% longer with the woods down, or 100 s with a wall too. A year that has been shown comes within 0.6 s, or 0.9 s in a hill with 55 walls.
- **A story that's many undos back may be slow to travel in.** For Undo, the page holds snapshots of the last 200,000 years or so that her deeds and fresh starts dropped, and always of all that the latest one dropped. An older story still comes back exactly, but the page hurries to its years as if they were new.
- **Memory starts at 30 MB, and levels off** from about year 125,000. Nearly all of it is snapshots. There's one for each 1,050 years, and more where she draws or there are over 6,000 drops. These rough figures are Chromium's, without the GPU. For the last column, she went back to year 700, pressed T twice and ran on to 130,000, until memory stopped growing.

  | Old gallery | Year 100,000 | Year 130,000 | With Undo's snapshots |
  |-|-|-|-|
  | Left alone | 175 MB | 215 MB | 520 MB |
  | Felled, with clay from (380, 60) to (380, 399) | 340 MB | 395 MB | 860 MB |

## The code
It's all in site/src. The world runs on the CPU, and draw/ has the shaders, which only read it.

| For | Read |
|-|-|
| The rules for stone | hill, cell, grid, tally |
| A step of the world | world, water, climate, dice |
| A drop's journey | drop, and then descent, stream, river, clay, drainage, erosion and dripstone |
| The hillside and who's in it | land, hillside, brush, lamps, tour, bats |
| Her story, Undo and going to a year | story, player, and then deeds, history, replay, album, packing and keeping |
| The page | app, session, pacing, hand, toolbar, tools, keys, crosshair, readout, timeline, remarks, camera |
| The picture | draw/easel, draw/painter, changes, and then the rest of draw/ |
| Helpers for the world's tests | worlds.tests, scenes.tests, known.tests, plain.tests |
| Helpers for the page's tests | tabs.tests, presses.tests, pictures.tests |

The spec functions and the tests' plain models look like copies of the code. They must stay apart from it, or one slip would change both the code and its check.

The page uses Stet's look, icons, menus, floating panel, tooltips and shortcuts, with extra/gestures and the zoom rules and buttons of extra/zoomable. It leaves out these parts:

- The `Zoomable` frame would enlarge the canvas's pixels, and take the drags that the tools need.
- A `Popover` for the list of keys would pass on the press that closes it.
- Dialogs and toasts aren't needed, since each notice stays in one place and needs no answer. The timeline is the browser's own slider.
- extra/undo would keep a whole copy of the story for each deed, and `storage.slot` would take in each story that another tab saves.
