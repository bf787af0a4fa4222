# Reviews

## 2027-01-08, at 236d485
Places are (column, row) in cells.

### Bugs, worst first
**1. With a wall of clay, felling the woods makes less rain fall.**
- **Input.** In the old gallery at year 0, lay clay from (380, 60) to (380, 399), and run to year 100,000 with no cloud. Do it once with the woods standing, and once with them felled at year 0. Count the drops that set out. The page doesn't show that, so I counted in a test that steps a `World`.
- **Right answer.** The counts agree but for the luck of the dice, as they do within 0.3% with no wall. The ticket and README.md both say that as much rain falls as before. README.md does give a limit of 6,000 drops, but says that it cost up to 2% under a cloud, and "Without a cloud, neither start reaches it."
- **What it did.** The felled hill gets 10% less rain and 35% less current, and nothing says so. So part of the slowing that the guide puts down to a weaker acid is missing water.

  | Start, with the wall | Woods | Rain | Current | Steps at 6,000 drops, of 14,286 |
  |-|-|-|-|-|
  | Old gallery | standing | 72,075 | 37,562 | about 2,100 |
  | Old gallery | felled | 64,761 | 24,524 | about 8,700 |
  | Solid rock | standing | 75,671 | 42,249 | about 80 |
  | Solid rock | felled | 72,027 | 33,288 | about 5,100 |

  It needs no clay. Solid rock with five cracks, from row 60 to row 230 in columns 100, 200, 300, 400 and 500, never reaches the limit under its woods. Felled, it does at year 34,405, and loses 2% of its water.

**2. A felling under a cloud is lost if she leaves the page within a second.**
- **Input.** While the page plays, press 4 and E to hold a cloud. A few seconds later, press T. The button reads "Plant the woods", and there's a new mark. Reload half a second after the T.
- **Right answer.** The felling is still in her story. The ticket says that it's kept for the next tour, and README.md that the page says so when it can't keep the story.
- **What it did.** The story came back with the cloud and without the felling, with no warning. That was three times out of three in Chromium, pressing T just after the stored story had changed. If she switches to another tab instead, the gap lasts: eight seconds later the felling still wasn't stored.

### For the owner to decide
- **Should a tap that changes nothing drop her later deeds?** Fell the woods at year 7,000, press Home, and tap the sky with Crack. The felling goes, from the kept story too, and so it does if Erase taps plain rock. Undo brings it back, but not after a reload. A tour opens at year 0 with Crack in hand, so one stray tap can cost the whole story. A tap with Lamp that does nothing is no deed.
- **Should a 29th lamp put out the oldest?** It does, without a word, and README.md gives no limit.
- **Should a second finger work Pause and Undo?** While one finger holds a cloud, another can fell the woods, but those two buttons do nothing.

### Tried, and found nothing wrong
- In Chromium: the figures and remarks of the ticket's cases 1 to 4, with the reload; T with Caps Lock, after the last Undo and with the list of keys open; the arrow keys in the menu, on the timeline and on the water's handle; two fingers lifted in either order; a pinch; six windows from 320 by 568 to 1,024 by 768; and the stumps in the ice age.
- A kept story of 35,000 pointer moves (4.2 MB) opens, plays, and is kept again with a new deed. In bug 1's felled gallery, five years that had been shown each came in about half a second, with drawing off.
- 60 random sessions of 200 deeds, fellings, journeys, undos and fresh starts. Each cave matched a plain replay, and each story read back as it was written.
- 40 random hills of clay, cracks, water levels and fellings. Nothing panicked, every drop got out, and the total held.
- Not tried: a real GPU, a real phone, or any browser but Chromium.

### What's called proved
I made these slips together in a copy, and all 135 claims were still proved. README.md now says that each of these jobs is only tested.
- What clay seals in is worked out once, and never again when the clay or the level changes.
- A drop takes one grain, however many it wants.
- Lamps keep only 2 cells clear of a place from which she took one.
- All that follows a deed's first touch is recorded wrongly.
- A felling is recorded and never played, which README.md already allowed for.

README.md also said that a drop "takes nothing from under clay". That's true of a cell that's packed with clay, but the rock beneath a bed does dissolve.

## 2027-01-08, a second review, at b7f70fd
It looks where the one above didn't. The code hasn't changed, so that one's bugs and questions are still open.

### Bugs, worst first
**1. Closing or scrolling the list of keys wipes her kept story.**
- **Input.** In a window 1,366 by 650, fell the woods at year 3,000, scratch a crack at year 5,000, and reload, as for the next tour. Open the list of keys. Then either click the sky to close it, or press Down to scroll to its last lines, which don't fit in that window.
- **Right answer.** The list closes or scrolls, and her two marks stay. Reading the help is none of the deeds that README.md lists. The same click closes the Start again menu and does nothing else, and a test holds that menu's arrow keys to doing no deed.
- **What it did.** The click closed the list, and also tapped the sky with Crack. Down didn't scroll the list, and lowered the water. Each counted as a deed, and dropped both of hers, from the kept story too. Only the marks show the loss. Undo brings them back, but after a reload they were gone for good. The click is a case of the first question above, except that she never meant to use a tool. Settling that question wouldn't mend Down, or a click that lands on rock.

**2. A slanting crack from the grass makes columns.**
- **Input.** In the old gallery at year 0, scratch one straight crack from (260, 60) to (440, 145), which runs from the grass through the gallery's roof. Go to year 25,000.
- **Right answer.** README.md says that a stream down a crack leaves no dripstone, "so a crack from the grass makes a waterfall and not a column". An upright crack does just that.
- **What it did.** The stream leaves the crack near its top and goes down through the rock. Under it stands a cluster of thick columns, and no waterfall comes from the crack's end. I saw that in Chromium, and counted these grains in a test that steps a `World`. Cracks from (270, 60) to (400, 135) and from (310, 60) to (180, 145) also add dripstone, and a steeper one from (280, 60) to (350, 145) doesn't.

  | Crack | Dripstone in columns 270 to 329, rows 115 to 199 |
  |-|-|
  | None | 1,324,000 |
  | (290, 60) to (290, 145) | 809,000 |
  | (260, 60) to (440, 145) | 3,275,000 |

### For the owner to decide
- **Should a click on the page's words reach the hill?** One on the title, the remark, the figures or the hint is a tap with her tool, and drops her later deeds. So is one that misses the timeline by three pixels, and so is a pinch whose first finger slides 12 pixels before the second lands.
- **Should her own lamps leave later galleries dark?** README.md says that chambers get their lamps as they open, but none is stood by itself once there are 20, counting hers. In the old gallery at year 0, stand ten along row 150, at every 35th column from 70. At year 100,000 the third gallery has no lamp, where it would have had five.
- **Should two lamps stand in one place?** In the old gallery at year 0, tap (280, 160) twice with Lamp, and then tap the lamp to take it. It seems to stay, since there were two.
- **Should a crack under water draw a current that it doesn't touch?** README.md says that one heading for the spring does. In solid rock, one from (60, 300) to (670, 300) has changed nothing by year 21,000, when the stone out at the spring is case 1's to the grain. Cracks that cross the current do open up.
- **Is 600 MB too much?** README.md says that Undo's snapshots can take the page to about 440 MB. With the woods felled and the wall of the first review, it had 242 MB at year 130,000. Twice going back to the first years, pressing T twice and running to 130,000 again took it to 597 MB, where it levelled off.
- **Should P act once however long it's held, as T does?** Held, it flips between Pause and Play at every repeat.
- **Should the letter keys work on a Russian layout?** T and Ctrl+Z did nothing there. The digits do work on a French one.

### Tried, and found nothing wrong
All but the last of these were in Chromium, with drawing off except for pictures.
- The ticket's cases 5 to 7.
- Ten random sessions of 260 mouse and key actions, with zooms and resizes in mid-stroke. Nothing panicked, the total held, and a reload gave the same figures at two years of each story.
- The old gallery left alone for 1,000,000 years. The total held, and memory stayed at 201 MB from year 130,000.
- The hill packed with clay, capped with it, and walled off from the spring. Each year that had been shown came within 1.3 s.
- Left and Right held for three seconds, 570 moves along the timeline, a finger's taps on it, the keys while it has the focus, and the zoom buttons.
- Storage that's blocked, and a crash of the GPU's process, after which the page played on. After a second crash it said that it needs WebGPU, and I didn't see it recover.
- In a test, both starts and eight random hills, for 100,000 years each. No dripstone began in mid-air.
- Not tried: a real GPU, a real phone, or any browser but Chromium.
