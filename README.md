# A Cave Drop by Drop

A slice through a limestone hill, drawn in the browser by WebGPU. A hundred thousand years pass in four minutes. Each drop of rain turns from blue to gold as it takes up stone. Cracks widen into shafts, and the current under the water level hollows out a gallery. When the river drops and the gallery drains, drips hang it with banded stalactites, mounds, columns and curtains. An ice age comes and goes overhead.

    stet run     # serves it at http://127.0.0.1:8080
    stet test    # runs the tests, of which those that look at the picture take a few minutes
    stet prove   # proves the claims

## What you can do
- **Scratch a crack** down from the grass, and the rain pours in. Under water, a crack that heads for the spring draws the current along it.
- **Lay clay** to keep one part of a roof dry, and to gather its water into one great column. The eraser rubs out clay and cracks.
- **Drag the water level** by its handle. The river cuts down by itself until you do.
- Hold a **cloudburst** over one spot, stand **lamps** in the chambers, and **zoom in** on the bands. In the cave, the pointer is a torch.
- Pause, run four times as fast, or start again, from an old gallery or from solid rock. The keyboard button lists the keys.

## The rules
Stone is counted in whole grains, and only site/src/hill.stet can move one. These are **proved** of it:
- Solid stone, dissolved stone and stone carried out keep a constant total, whatever the water or the guide does. The four figures that are worked out for the page are those three and their total.
- Water dissolves rock only while it has room for more. A drop takes exactly what it asks for, unless the cell or its own room runs out first, and takes nothing from under clay.
- Dripstone forms only in a cell that has air on one of its four sides, and never under water or in clay. Air is a cell above the water level that's less than half full and isn't clay.
- Dissolving or depositing changes no other cell or drop. Cracks and clay neither add stone nor remove it.

Where the water goes is **only tested**: that cracks become shafts, that clay sheds water, that a passage opens to the spring, that every drop gets out and none vanishes with stone in it, and the shapes of stalactites, mounds, columns and curtains. So are the lamps, the visitors, the bats, the controls, the page's text and the picture. The tests don't look at the rain in the sky, the clouds, the fossils, the wet trails or the shadows, and don't pinch, scroll or drag the view. The picture has only been seen on Chromium's software GPU.

It's a toy, and not a geologist's model. Stalactites are slender and the slice is thick, so a grain of dripstone covers six times as much of the picture as a grain of limestone. Water runs past a column and isn't dammed by it, and nothing ever collapses.

## The code
It's all in site/src. The world runs on the CPU, and draw/ has the shaders, which only read it.

| For | Read |
|-|-|
| The rules | hill, cell, grid, tally |
| A step of the world | world, water, climate |
| A drop's journey | drop, and then descent, river, erosion and dripstone |
| The hillside and who's in it | land, hillside, brush, lamps, tour, bats |
| The page | app, session, hand, toolbar, tools, keys, readout, story, camera |
| The picture | draw/painter, and then the rest of draw/ |

The page uses Stet's look, icons, menus, tooltips and shortcuts, with extra/gestures and the zoom rules and buttons of extra/zoomable. It leaves out the `Zoomable` frame, which would enlarge the canvas's pixels and take the drags that the tools need. It has no dialog or toast, since the guide's remarks stay in one place and nothing needs an answer.
