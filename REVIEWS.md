# Reviews

## 2027-01-08, of commit 10cff18

I found one bug. Places are (x, y) on Wat's die, in cells from its middle, with y downward. The one-star die is Wide from (0, -17) to (0, 8), and Narrow from (0, 10) to (0, 26). The pinched die is that, and then Narrow from (0, 0) to (0, 3).

### Bug: a pinch cuts the die if one finger lands just beside it

**Input.** On a touch screen 360 by 740, open the blank die with Wide in hand. Put a finger on (12, 12). Before it moves, put a second on (21, 21), which is on the dark bench about 33 pixels from the brass, inside the square that 1× shows. Spread them to (4, 4) and (26, 26), and lift both.

**The right answer** is 0 scars, and nothing to undo. README.md says that a second finger that lands before the first has moved 10 pixels "begins a pinch, and drops the stroke", and that "No finger of a pinch ever cuts." With the second finger at (19, 19), which is also off the brass, the page does just that, and zooms to 3.1×.

**What it did.** The power stayed at 1×, and the first finger cut a wide groove of 28 scars, which was saved. Undo takes it back, until a reload. The same happens:

- if the finger on the bench lands first
- at 1×, 2× and 4×, if the second finger lands just below the view, which ends at y = 28
- with Burnish, which destroys work. On the one-star die, fingers that spread from (0, 20) and (-20, 22) to (0, 12) and (-26, 27) rub out most of the vent. That leaves 18 of the 26 scars, also after a reload.

The touches were sent to the built site through Chromium's own input, and not from a real phone.

### For the owner to decide

README.md names the first two of these, and neither is counted as a bug.

- **Warming can come too late, and the page doesn't say so.** Only molten wax is warmed. The pinched die warmed at tick 51 gets 95%. Warmed at 52, 53, 60, 70 or 79, it stays at 53%, and the rose still says "the wax set too soon", since its front has set. The button is enabled and the replay says "Warmed at tick 60." A player who winds back only a little may conclude that 20° more wouldn't help.
- **"The wax ran out" can hide a second cause.** To the pinched die, add Wide from (0, -17) to (0, -26) and to (-20, -17). The rose says "the wax ran out", at 43%, and the advice is to cut less. With endless wax it would reach only 53%, because it's also too cold. README.md spoke only of a missing vent.
- **Going back along a stroke takes it back.** Drag Wide from (8.66, -5) to (8.66, 4) and back without lifting: 2 of its 20 scars are left. That's deliberate, and shows as it happens, but a player can't retrace a runner to branch from it. README.md called the opposite proved.
- **A save that's cut short blanks every die.** With two dies cut, I removed the last five characters of `drafts` in local storage. Wat's die opened blank with no notice, though its own entry was whole. The old text was kept as `drafts.unread`, which the page doesn't offer. README.md says that only the damaged die is lost. I know of no way for a player to cause this.

### What I tried, and found right

All but the last were on the built site, in Chromium.

- **The proved rules,** against a pour that I wrote separately. I used 48 dies over the eight patrons, of which 23 were warmed at a random tick and one had every cell cut. The figures at three ticks of each, the percentage, the scars and 672 readings agreed. Each Hint's plan earned three stars, and no warmed pour changed the Cabinet.
- **Warming** at the first and last ticks that allow it, twice in a row, while another tab cleared the die, and just before leaving the die. I also sent bursts of P and Undo during the page's pauses.
- **Saves:** two tabs, Restore best and its Undo, and storage that's full or blocked. A Cabinet of 100 named seals opened in 1.5 s, and painted its tiles in about 10 s.
- **Names** with markup, `%`, `&`, `+`, slashes, emoji, and invisible or direction-changing characters, as well as malformed addresses, and a picture saved under an awkward name.
- **The limits** of one narrow cell and of the two "Zoë"s, which are as README.md says. I didn't try a killed browser, or two saves at the same instant.
- **The search,** which found a three-star puzzle for each of 200 more names.
