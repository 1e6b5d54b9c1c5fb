# Reviews

## 2027-01-08, second review, of commit 2f18b59

I found two small bugs, both of which change grooves that the player didn't mean to touch. Undo takes each back, until a reload. The first review's bug, below, is still open too. Places and the one-star die are as in that review. All input went to the built site through Chromium, and none came from a real phone.

### Bug: Burnish shuts a vent from well off the die

**Input.** On Wat's die, cut Wide from (0, -17) to (0, 8), and Narrow from (0, 10) to (18, 18). That's 30 scars, with both hollows "joined up". Choose Burnish, and turn the wheel one notch at (19, 19), which gives 1.3×. Click (25, 25). That's on the dark bench, 11 cells from the brass, or 215 pixels in a window 1280 by 900.

**The right answer** is 30 scars. README.md says that "the cell that's cut or read is the one drawn under the pointer", and that below 2× Burnish also takes in "the cells on each side". No cell is near this pointer, and the reading is rightly blank.

**What it did.** It rubbed out the vent's mouth, and saved that. There are 29 scars, both hollows say "needs a vent", and a pour lets in no wax. At 1×, a click or a tap at (19.5, 19.5), three cells from the brass, does the same. With a mouse, the tool's ring is placed on the rim, away from the pointer, but a finger gets no warning. At 2×, a click on the bench changes nothing.

### Bug: a pinch cuts the die if its first finger slips over the view's edge

Unlike in the first review's bug, both fingers land inside the view, and the pinch does zoom.

**Input.** On a touch screen 360 by 740, take the one-star die, choose Burnish, and press Zoom in once. Put a finger on (0, 13.7), which is 4 pixels above the view's lower edge, and move it 6 pixels down. Put a second on (0, 6), move that 40 pixels up, and lift both.

**The right answer** is 26 scars. README.md says that a second finger that lands before the first has moved 10 pixels "begins a pinch, and drops the stroke", and that "No finger of a pinch ever cuts." Its rule that a stroke ends at the view's edge makes no exception to that. If the first finger moves 6 pixels up instead, the page zooms and keeps all 26.

**What it did.** It zoomed to 2.8×, and also cut the vent off from the rose. There are 25 scars, also after a reload, and both hollows say "needs a vent". With Wide on the blank die, such a pinch left 4 scars at the lower edge, and 2 at the right.

### For the owner to decide

- **A double click on the open die's tile cuts that die.** With the one-star die open and Wide in hand, double-click or double-tap Wat in the Cabinet. The first click closes it, and the second cuts the brass behind, which makes 28 scars. Margery's tile cut nothing.
- **A runner can look joined when it isn't.** On Osric's die, Wide from (-1.73, -7) to (1.73, -7) is drawn touching the tips of both stars, but neither wax nor air passes. The checklist is right, and says that the left star "needs a runner" when the right one has one.
- **A palm that lands before a pen wins.** The palm cuts its cell, and the pen's whole stroke is ignored. README.md speaks only of a palm that lands second.
- **The wheel never scrolls the page from over the die,** even at 1×, where there's nothing to zoom out of. In a window 800 by 600, the tools are below the die.
- **More names than "Zoë" look alike and get different arms,** and so different saves: "O'Brien" and "O’Brien", or "Ann Lee" with one space and with two, whose headings are the same.
- **The two limits on saves that README.md names are real.** A browser that was killed 1 s after a lift lost the grooves and the seal, and at 10 s it lost nothing. Two tabs on different dies that ended strokes at the same instant lost 20 of 40 strokes. At 5 ms apart or more they lost none, so I doubt that a player would meet it.

### What I tried, and found right

- **Mixed input:** some 4,000 random steps of the mouse, up to three fingers, the wheel, keys, pours and warming, with strokes left under way. Nothing panicked or stuck, and the saved scars matched those shown.
- **Tracing the Hint's chalk** where it's drawn, a link at a time, earned three stars for the eight patrons and 100 names. This one ran the stroke's code in `stet eval`, and not on the page.
- **Keys** behind an open dialog, on the replay's slider, with Caps Lock, and as French and Russian keyboards send them. Also a right click during a stroke, a drag after Select All, and pinches over wax.
- **Getting about:** the site under a subfolder, quick Back and Forward, Back from another page, and choosing a tile while 100 others are being painted.
- **Screens** from 320 by 568 to 2560 by 1300, where no control or text ran off the side.
- **Time and memory.** The page's memory was level over 30 pours and 24 changes of die. A move of the tool took 36 to 66 ms with up to 434 scars, and about a second with every cell cut.

## 2027-01-08, of commit 10cff18

I found one bug. Places are (x, y) on Wat's die, in cells from its middle, with y downward. The one-star die is Wide from (0, -17) to (0, 8), and Narrow from (0, 10) to (0, 26). The pinched die is that, and then Narrow from (0, 0) to (0, 3).

### Bug: a pinch cuts the die if one finger lands just beside it

**Input.** On a touch screen 360 by 740, open the blank die with Wide in hand. Put a finger on (12, 12). Before it moves, put a second on (21, 21), which is on the dark bench about 33 pixels from the brass, inside the square that 1× shows. Spread them to (4, 4) and (26, 26), and lift both.

**The right answer** is 0 scars, and nothing to undo. README.md says that a second finger that lands before the first has moved 10 pixels "begins a pinch, and drops the stroke", and that "No finger of a pinch ever cuts." With the second finger at (19, 19), which is also off the brass, the page does just that, and zooms to 3.1×.

**What it did.** The power stayed at 1×, and the first finger cut a wide groove of 28 scars, which was saved. Undo takes it back, until a reload. The same happens:

- if the finger on the bench lands first
- at 1×, 2× and 4×, if the second finger lands just below the view, which ends at y = 28
- with Burnish, which destroys work. On the one-star die, fingers that spread from (0, 20) and (-20, 22) to (0, 12) and (-26, 27) rub out most of the vent. That leaves 18 of the 26 scars, also after a reload.

The touches were sent to the built site through Chromium's own input, and not from a real phone.

### For the owner to decide

README.md names the first two of these, and neither is counted as a bug.

- **Warming can come too late, and the page doesn't say so.** Only molten wax is warmed. The pinched die warmed at tick 51 gets 95%. Warmed at 52, 53, 60, 70 or 79, it stays at 53%, and the rose still says "the wax set too soon", since its front has set. The button is enabled and the replay says "Warmed at tick 60." A player who winds back only a little may conclude that 20° more wouldn't help.
- **"The wax ran out" can hide a second cause.** To the pinched die, add Wide from (0, -17) to (0, -26) and to (-20, -17). The rose says "the wax ran out", at 43%, and the advice is to cut less. With endless wax it would reach only 53%, because it's also too cold. README.md spoke only of a missing vent.
- **Going back along a stroke takes it back.** Drag Wide from (8.66, -5) to (8.66, 4) and back without lifting: 2 of its 20 scars are left. That's deliberate, and shows as it happens, but a player can't retrace a runner to branch from it. README.md called the opposite proved.
- **A save that's cut short blanks every die.** With two dies cut, I removed the last five characters of `drafts` in local storage. Wat's die opened blank with no notice, though its own entry was whole. The old text was kept as `drafts.unread`, which the page doesn't offer. README.md says that only the damaged die is lost. I know of no way for a player to cause this.

### What I tried, and found right

All but the last were on the built site, in Chromium.

- **The proved rules,** against a pour that I wrote separately. I used 48 dies over the eight patrons, of which 23 were warmed at a random tick and one had every cell cut. The figures at three ticks of each, the percentage, the scars and 672 readings agreed. Each Hint's plan earned three stars, and no warmed pour changed the Cabinet.
- **Warming** at the first and last ticks that allow it, twice in a row, while another tab cleared the die, and just before leaving the die. I also sent bursts of P and Undo during the page's pauses.
- **Saves:** two tabs, Restore best and its Undo, and storage that's full or blocked. A Cabinet of 100 named seals opened in 1.5 s, and painted its tiles in about 10 s.
- **Names** with markup, `%`, `&`, `+`, slashes, emoji, and invisible or direction-changing characters, as well as malformed addresses, and a picture saved under an awkward name.
- **The limits** of one narrow cell and of the two "Zoë"s, which are as README.md says. I didn't try a killed browser, or two saves at the same instant.
- **The search,** which found a three-star puzzle for each of 200 more names.
