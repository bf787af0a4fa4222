# Reviews

## 2027-01-08, at 236d485
Places are (column, row) in cells.

### Bugs, worst first
**1. With a wall of clay, felling the woods makes less rain fall.**
- **Input.** In the old gallery at year 0, lay clay from (380, 60) to (380, 399), and run to year 100,000 with no cloud. Do it once with the woods standing, and once with them felled at year 0. Count the drops that set out. The page doesn't show that, so I counted in a test that steps a `World`.
- **Right answer.** The counts agree but for the luck of the dice, as they do within 0.3% with no wall. The ticket and README.md both say that as much rain falls as before. README.md does give a limit of 6,000 drops, but says that it cost up to 2% under a cloud, and "Without a cloud, neither start reaches it."
- **What it did.** The felled hill gets 10% less rain and 35% less current, and nothing says so. So part of the slowing that the guide puts down to a weaker acid is missing water.

  | Start, with the wall | Woods | Rain | Current | Steps at 6,000 drops, of 14,286 |
  |-|-|-|-|-|
  | Old gallery | standing | 72,075 | 37,562 | about 2,100 |
  | Old gallery | felled | 64,761 | 24,524 | about 8,700 |
  | Solid rock | standing | 75,671 | 42,249 | about 80 |
  | Solid rock | felled | 72,027 | 33,288 | about 5,100 |

  It needs no clay. Solid rock with five cracks, from row 60 to row 230 in columns 100, 200, 300, 400 and 500, never reaches the limit under its woods. Felled, it does at year 34,405, and loses 2% of its water.

**2. A felling under a cloud is lost if she leaves the page within a second.**
- **Input.** While the page plays, press 4 and E to hold a cloud. A few seconds later, press T. The button reads "Plant the woods", and there's a new mark. Reload half a second after the T.
- **Right answer.** The felling is still in her story. The ticket says that it's kept for the next tour, and README.md that the page says so when it can't keep the story.
- **What it did.** The story came back with the cloud and without the felling, with no warning. That was three times out of three in Chromium, pressing T just after the stored story had changed. If she switches to another tab instead, the gap lasts: eight seconds later the felling still wasn't stored.

### For the owner to decide
- **Should a tap that changes nothing drop her later deeds?** Fell the woods at year 7,000, press Home, and tap the sky with Crack. The felling goes, from the kept story too, and so it does if Erase taps plain rock. Undo brings it back, but not after a reload. A tour opens at year 0 with Crack in hand, so one stray tap can cost the whole story. A tap with Lamp that does nothing is no deed.
- **Should a 29th lamp put out the oldest?** It does, without a word, and README.md gives no limit.
- **Should a second finger work Pause and Undo?** While one finger holds a cloud, another can fell the woods, but those two buttons do nothing.

### Tried, and found nothing wrong
- In Chromium: the figures and remarks of the ticket's cases 1 to 4, with the reload; T with Caps Lock, after the last Undo and with the list of keys open; the arrow keys in the menu, on the timeline and on the water's handle; two fingers lifted in either order; a pinch; six windows from 320 by 568 to 1,024 by 768; and the stumps in the ice age.
- A kept story of 35,000 pointer moves (4.2 MB) opens, plays, and is kept again with a new deed. In bug 1's felled gallery, five years that had been shown each came in about half a second, with drawing off.
- 60 random sessions of 200 deeds, fellings, journeys, undos and fresh starts. Each cave matched a plain replay, and each story read back as it was written.
- 40 random hills of clay, cracks, water levels and fellings. Nothing panicked, every drop got out, and the total held.
- Not tried: a real GPU, a real phone, or any browser but Chromium.

### What's called proved
I made these slips together in a copy, and all 135 claims were still proved. README.md now says that each of these jobs is only tested.
- What clay seals in is worked out once, and never again when the clay or the level changes.
- A drop takes one grain, however many it wants.
- Lamps keep only 2 cells clear of a place from which she took one.
- All that follows a deed's first touch is recorded wrongly.
- A felling is recorded and never played, which README.md already allowed for.

README.md also said that a drop "takes nothing from under clay". That's true of a cell that's packed with clay, but the rock beneath a bed does dissolve.
