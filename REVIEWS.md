# Reviews

## 2027-01-08, second review, of commit 2f18b59

Places are as in the first review, below. All input went to the built site through Chromium, and none came from a real phone. The bugs that it found have been mended.

### For the owner to decide

- **A runner can look joined when it isn't.** On Osric's die, Wide from (-1.73, -7) to (1.73, -7) is drawn touching the tips of both stars, but neither wax nor air passes. The checklist is right, and says that the left star "needs a runner" when the right one has one.
- **A palm that lands before a pen wins.** The palm cuts its cell, and the pen's whole stroke is ignored.
- **The wheel never scrolls the page from over the die,** even at 1×, where there's nothing to zoom out of. In a window 800 by 600, the tools are below the die.
- **More names than "Zoë" look alike and get different arms,** and so different saves: "O'Brien" and "O’Brien", or "Ann Lee" with one space and with two, whose headings are the same.
- **The two limits on saves that README.md names are real.** A browser that was killed 1 s after a lift lost the grooves and the seal, and at 10 s it lost nothing. Two tabs on different dies that ended strokes at the same instant lost 20 of 40 strokes. At 5 ms apart or more they lost none, so I doubt that a player would meet it.

### What I tried, and found right

- **Mixed input:** some 4,000 random steps of the mouse, up to three fingers, the wheel, keys, pours and warming, with strokes left under way. Nothing panicked or stuck, and the saved scars matched those shown.
- **Tracing the Hint's chalk** where it's drawn, a link at a time, earned three stars for the eight patrons and 100 names. This one ran the stroke's code in `stet eval`, and not on the page.
- **Keys** behind an open dialog, on the replay's slider, with Caps Lock, and as French and Russian keyboards send them. Also a right click during a stroke, a drag after Select All, and pinches over wax.
- **Getting about:** the site under a subfolder, quick Back and Forward, Back from another page, and choosing a tile while 100 others are being painted.
- **Screens** from 320 by 568 to 2560 by 1300, where no control or text ran off the side.
- **Time and memory.** The page's memory was level over 30 pours and 24 changes of die. A move of the tool took 36 to 66 ms with up to 434 scars, and about a second with every cell cut.

## 2027-01-08, of commit 10cff18

The bug that this found has been mended. Places are (x, y) on Wat's die, in cells from its middle, with y downward. The one-star die is Wide from (0, -17) to (0, 8), and Narrow from (0, 10) to (0, 26). The pinched die is that, and then Narrow from (0, 0) to (0, 3).

### For the owner to decide

- **Warming can come too late, and the page doesn't say so.** Only molten wax is warmed. The pinched die warmed at tick 51 gets 95%. Warmed at 52, 53, 60, 70 or 79, it stays at 53%, and the rose still says "the wax set too soon", since its front has set. The button is enabled and the replay says "Warmed at tick 60." A player who winds back only a little may conclude that 20° more wouldn't help.
- **"The wax ran out" can hide a second cause.** To the pinched die, add Wide from (0, -17) to (0, -26) and to (-20, -17). The rose says "the wax ran out", at 43%, and the advice is to cut less. With endless wax it would reach only 53%, because it's also too cold. README.md spoke only of a missing vent.
- **Going back along a stroke takes it back.** Drag Wide from (8.66, -5) to (8.66, 4) and back without lifting: 2 of its 20 scars are left. That's deliberate, and shows as it happens, but a player can't retrace a runner to branch from it. README.md called the opposite proved.
- **A save that's cut short blanks every die.** With two dies cut, I removed the last five characters of `drafts` in local storage. Wat's die opened blank with no notice, though its own entry was whole. The old text was kept as `drafts.unread`, which the page doesn't offer. README.md says that only the damaged die is lost. I know of no way for a player to cause this.

### What I tried, and found right

All but the last were on the built site, in Chromium.

- **The proved rules,** against a pour that I wrote separately. I used 48 dies over the eight patrons, of which 23 were warmed at a random tick and one had every cell cut. The figures at three ticks of each, the percentage, the scars and 672 readings agreed. Each Hint's plan earned three stars, and no warmed pour changed the Cabinet.
- **Warming** at the first and last ticks that allow it, twice in a row, while another tab cleared the die, and just before leaving the die. I also sent bursts of P and Undo during the page's pauses.
- **Saves:** two tabs, Restore best and its Undo, and storage that's full or blocked. A Cabinet of 100 named seals opened in 1.5 s, and painted its tiles in about 10 s.
- **Names** with markup, `%`, `&`, `+`, slashes, emoji, and invisible or direction-changing characters, as well as malformed addresses, and a picture saved under an awkward name.
- **The limits** of one narrow cell and of the two "Zoë"s, which are as README.md says. I didn't try a killed browser, or two saves at the same instant.
- **The search,** which found a three-star puzzle for each of 200 more names.
