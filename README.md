# Engrave the Signet

This is a puzzle about casting a wax seal. You're given a brass die with a coat of arms sunk into it, and one blob of wax that has to fill every hollow before it sets. You cut grooves to let the wax in and the air out, but each one scars the seal.

## Starting it

The game is a web page written in Stet, and needs Node 22.15 or later. Run the first command here, and open the address that it prints.

    stet run --watch    # serves the page
    stet test           # runs the tests, which need Chromium
    stet prove          # proves the claims
    stet release        # writes the site to site/dist

## How to play

1. Drag with **Wide** to cut runners from the round well to every hollow.
2. Drag with **Narrow** to cut vents from the corners that will fill last, out through the rim.
3. Pour the wax, and lift the signet to see your seal. The pointer moves the light, and so do the Left and Right keys.
4. Recut as often as you like. **Burnish** rubs grooves out, blue rings show where air was trapped, and **Hint** shows a plan that works.

Filling 90% of the crest earns one star, and filling all of it earns two. The third is for doing that with no more scars than par, which is what the Hint's plan leaves. The **Cabinet** has eight patrons, and makes arms for any name that you type. The **?** button lists the keys.

### Your first seal

The page opens on the die of Wat the Forester. From the top, it has a round well, an acorn and a rose. The panel gives 205 cells of wax, a heat of 80° and a par of 32.

1. Wide is already in hand. Drag from the middle of the well straight down through the acorn, to the middle of the rose. There are 16 scars, and each hollow "needs a vent".
2. Choose Narrow, and drag from the middle of the rose straight down, past the edge of the brass. There are 26 scars, and both hollows are "joined up".
3. Press **Pour the wax**, and wait for it to set at tick 80. Of the 205 cells, 176 are in the seal, 0 are spilled and 29 are left over. The acorn is "full", and the rose has "2 bubbles".
4. Press **Lift the signet**. The page says "It will serve ★☆☆" and "95% of the crest filled, with 26 scars. Par is 32."
5. Press **Recut the die**. Blue rings mark the bubbles in the rose's two lower petals, which need vents for the second star.

## How the wax behaves

The brief in SPEC.md gives three rules.

- Wax poured equals wax in the seal plus wax spilled or left over, in whole cells. The wax in the seal is every cell that has filled, including the well and the grooves. The disc beneath it, which takes the legend and the ornament, is a soft wafer and is no part of the blob.
- A pocket of air with no open path to the rim never fills. Air doesn't compress, so with no vent, no wax enters even the well.
- Wax that has set never moves again. It stays in its cell, and neither spills nor feeds another.

The die is a disc of hexagonal cells, and any two cut cells that touch are joined. A cell's turn comes every so many ticks, counted from the start of the pour. It fills at its turn if its air has a way out, the blob hasn't run out, and the wax that feeds it is hot enough. The blob feeds the middle of the well, and any other cell is fed by the hottest molten wax beside it.

| Cell | Ticks between turns | Degrees lost on entering | Scars |
|-|-|-|-|
| Well | 1 | 1 | 0 |
| Wide groove | 1 | 1 | 2 |
| Hollow | 2 | 1 | 0 |
| Narrow groove | 4 | 8 | 1 |

Molten wax also loses a degree at each tick, and sets at 0°. Each molten cell at the rim spills one cell of wax at each of its turns, while the blob lasts. If the blob runs out partway through a tick, spills are served first, and then cells in the order of their numbers. A cell that misses out is blamed on the wax running out, even if the others shut it in.

The seal isn't a mirror image of the die, so a bubble is in the same place on both.

### The checklist

The panel says that a hollow is "joined up" just when it has a way in from the well and a way out to the rim that share no cell outside that hollow, and the way out doesn't go through the well. Either way may pass through other hollows, and vents may share a way out. A hollow with no way in "needs a runner", and one with a way in but no such pair "needs a vent". A hollow that's joined up may still not fill, since the wax may set, run out or trap its air.

### Warming the die

If the wax set too soon, wind the replay back and press **Warm the die**. That gives all the molten wax 20° more at the tick that's shown, and adds no wax. It melts nothing, so a frozen vent stays shut and a frozen runner feeds nothing more. Everything up to and including that tick stays as it was, so the extra glow shows just after it. The pour then plays on to its new ending, even if the replay was standing still, and the replay says "Warmed at tick 20." whichever tick it shows.

You can warm a pour once, and only at a tick when some wax is molten. So the button is disabled before any wax has entered, and at the last tick, where the replay says to wind back. If the blob had already run out, warming moves no wax. But if it makes stalled wax hot enough to go on, the cells beyond are then blamed on the wax running out.

A warmed pour is a trial. It's judged, ringed and read like any other, and its picture can be saved, but it never changes the Cabinet or what Restore best brings back. The next pour begins unwarmed.

## Working at the bench

### Strokes

A wobble in a groove is straightened. Burnish rubs out the cell under the pointer and, below 2×, the six beside it. It reaches no farther from off the die, in a click or a drag, as if the cells went on past the rim.

A stroke is ended and kept when you change tools, pour, press Restore best or leave the die. Zooming by button, key or wheel does the same, unless the power is already at that end. Above 1×, a stroke that's dragged out of view is cut as far as the edge, and ends there. Escape or Undo drops a stroke that's under way.

For half a second after a click or a tap closes the Cabinet or "How to play", a press within 30 pixels of it starts no stroke. Any other press cuts as usual.

### Fingers

A finger cuts only if it's the only one on the page, from when it lands until it has gone 10 pixels or lifted. Otherwise the grooves, Undo and Redo stay as they were, whichever finger landed first, so a pinch never changes a groove. If the view's edge, a zoom or a change of tool ends its stroke before then, the stroke waits unsaved, and is kept once the finger has gone that far or lifted. Pouring, Restore best and leaving the die can't wait, so they drop it.

Two fingers zoom and drag the view if both land inside its square, corners included. If only one does, it drags the view. A finger is ignored if it lands once another has cut for 10 pixels, or beside a pen or a mouse that's cutting. With Look, a second finger may land at any time. At 1×, a lone finger scrolls the page from a corner, or from a die that holds wax.

### The loupe

The power runs from 1× to 4×. Zoom in and Zoom out, or + and -, step to the next of 1×, 2× and 4×, about the view's middle. The wheel and a pinch zoom smoothly, about the pointer or the fingers. The view is square, and never goes beyond what 1× shows. The power is shown to a tenth, and reads 1×, 2× or 4× only when it's just that.

**Look** (key 4) drags the view and never cuts, and every tool acts as Look while the die holds wax. The arrow keys bring the view along to keep the tool in sight, without ending a stroke. So does Space, so that it never cuts unseen.

From 2× up, every cell is outlined. Hollows and the well are dark with a thin border, wide grooves have a thick orange one, and narrow grooves have a small green one. Outlines, chalk and rings are drawn afresh for each view, while the pictures of brass and wax are only enlarged.

The view lasts through pouring, replay, Undo and Restore best. The lifted seal, the saved picture and the Cabinet are always whole, with no outlines or reading, and recutting returns to the view that you left. The view isn't saved, so another die or a reload begins at 1×, and each tab has its own.

### Reading a cell

A line names the cell that was last pointed at, touched or reached by the arrow keys. If a zoom brings another cell under a resting mouse, it names that one. It's blank off the die, and on a die that hasn't been pointed at yet. After a pour, it adds what happened to any cell but brass.

| The cell, at the tick that's shown | Its reading |
|-|-|
| It has wax. | "filled at tick 41, at 39°". That's the heat once the wax had entered, whatever warming came later. The first wax enters at tick 1. |
| It's empty, before the last tick. | "empty so far" |
| It's an empty cell of a hollow, at the last tick. | "had no runner", "the wax ran out", "the wax set too soon" or "air trapped at tick 53". That's the first tick that left it no open path to the rim, or 0 if it never had one. |
| It's any other empty cell, at the last tick. | "stayed empty" |

Once the die is recut, the readings and the rings tell of that pour until the next pour, another die or a reload. A cell that's now cut differently gives only its name.

### What's saved

The browser keeps each die's grooves and its best seal, which has to have a star. If one die's save is damaged, only that one is lost. Tabs that have the same die open share its grooves, and a cut in one clears Undo in the others.

**Restore best** replaces all of a die's grooves with those of its kept seal, each with its width. That's one step of Undo, which also brings back any stroke that it ended and kept, and it's saved and shared as any cut is. The button is disabled when the die has no kept seal, or already has just its grooves. It never changes the Cabinet or another die.

### The legend

The legend round the rim is "✠ SIGILLVM ·" and then the name in capitals, clockwise from the top. The name has the order and the joins that it has in the heading, whose left to right is the rim's clockwise. The die, the seal, the saved picture and the Cabinet all have the same legend.

A name in Latin, Greek, Cyrillic, Armenian, Georgian, Ethiopic, Thai, Lao, Chinese, Japanese or Korean is spaced out letter by letter. A name that has any other script in it, or whose letters would overlap, is set as one line and bent round the rim. That line is set smaller if it must be.

## Limits

- Stet's pages are experimental, and this one has been tried only in Chromium. Fingers have only been simulated, and never tried on a real phone.
- Cells fill on a shared beat. So a run of narrow cells takes four ticks each, but the first takes from one to four, and a single narrow cell may not slow the wax.
- "The wax ran out" can hide a second cause, such as too little heat or a missing vent.
- Warming can come too late to help a front that has already set, and the page doesn't say so.
- Warming works the pour out again, so it pauses the page for as long as pouring does.
- A groove can be drawn touching a hollow's tip without being joined to it, as at Osric's stars. It's the checklist that's right.
- Going back along a groove's stroke takes that part back, so you can't retrace a runner to branch from it without lifting.
- A palm that lands before a pen cuts its cell, and the pen's stroke is ignored.
- The wheel never scrolls the page from over the die, even at 1×.
- A double click on the open die's tile can press a button behind the Cabinet. With Isolde's die open at 1280 by 800, one at pixel (1000, 460) pressed Clear, and Undo brought the grooves back.
- A browser that's killed can lose the last minute of saves, and two tabs that save at once can lose a change.
- If the text that holds all the dies' grooves is cut short, every die opens blank, with no notice.
- Names that look alike can have different arms. That goes for two encodings of "Zoë", a curly and a straight apostrophe, and a single and a doubled space.

## What's proved

The proofs cover the game's rules, and not the page. They say nothing about a call that panics.

- **The brief's three rules** hold at every tick, for every die and every blob, warmed or not.
- **The wax** fills, cools and spills by the turns and degrees given above, while the blob lasts. A wide groove's turn comes more often than a narrow one's. No wax comes back from a spill, or goes back into the blob. Every pour ends, with all the wax in the die set.
- **The record** that's replayed and judged has every cell and figure just as the pour had it, at every tick. It counts every empty cell of the crest as a flaw, and no other.
- **Warming** changes just the molten wax's heat, leaves the past alone, and is allowed just when its rule says. A seal is fit to keep just when it has a star and wasn't warmed.
- **A tool** changes just the brass and grooves in its stroke. None can move the crest or the well, add to them or take from them.
- **The stars, percentage and scars** follow from the filled cells, the grooves and par. Of two seals for one puzzle, the one that's ranked better never has fewer stars.
- **A die's grooves,** cut again into its blank, make that very die. So it earns the same stars, percentage and scars when it's poured unwarmed.
- **Every puzzle that's set has an answer,** since the Hint's plan can be cut into the blank die and earns three stars. Each plan is checked by a real pour every time, and what's proved is that nothing can skip that check. The search panics if 200 tries all fail it.
- **A hollow that's said to need a runner or a vent** gets no wax from any blob, warmed or not. So every hollow of a Hint's plan is "joined up".
- **A reading** picks the right row of its table. It gives the very tick and heat with which wax entered, and the very tick at which air was trapped.
- **The loupe's power** stays within its range. To a billionth of a cell, the view stays within its bounds, and a point of the die is found where the view puts it.

## What's only tested

- **The proofs take the grid and the table as given.** So a plain pour in rules/model.tests measures the grid and has its own numbers. It's compared with the real pour and its readings at every tick, warmed and unwarmed.
- **The proofs leave open** which cells get the last of the blob, and which reason an empty cell is given. The tests check that a cell that more wax would have filled is blamed on the wax running out.
- **Which hollows the checklist passes, and what it asks for,** is compared with a plain search in rules/checklist.tests, on drawn tangles of grooves.
- **The search finds a puzzle** for the patrons, some twenty names and generated seeds. Its arms make a blank die with separate hollows, and par is no more than the plan's scars. No claim says that par is low or that the blob is tight.
- **Puzzles stay as they are.** The crest, well, wax, heat and par are pinned for the patrons and nine names. So are the three wells, and every charge's cells in every place. A save from the first version has to go on earning its three stars.
- **The page pours the die that's on the bench,** with its puzzle's blob. The tool that's shown is the one that cuts, at the breadth that's shown, and no stroke outlives its die. The `tested claim`s in state/ check these after every event of every page test.
- **The page draws and says what the rules give.** A full hollow has wax in every pixel, and an empty one has none, though the pictures blend cells together and draw a bubble a little larger than its cells. A spilled drop never changes once its vent has set. A tile of the Cabinet pictures the kept seal, whatever has been cut since.
- **Warming on the page** follows its rules, and gives the same saved picture whether the wax was flowing or being replayed. A hollow that had set doesn't glow again.
- **The loupe cuts nothing and changes no pour,** with any tool in hand. The cell that's cut or read is the one drawn under the pointer, which the tests find by measuring the brass's picture.
- **The legend** is read back from the page's pixels by canvas/lettering.tests. Drawn mixes of Latin, Hebrew, Arabic and digits are compared with a plain model of the heading. Those tests need fonts for these scripts, and have been run with Liberation and DejaVu.
- **All the rest of "Working at the bench"** is only tested, in one tab and in two, and so are Undo, the replay's controls and the lamp. That includes which cells make up a stroke, that no cut is made by accident, which par a seal is judged by, and which seal is kept and restored.

## The code

Everything is in site/src, and most tests sit beside the module that they test.

| Where | What it has |
|-|-|
| rules/ | `grid`, `die` and `stroke` are what's cut. `pour` moves the wax, `casting` records it in `entries`, and `blame` explains the empty cells. `checklist`, `report`, `reading` and `verdict` say what the player is told. `master` solves each puzzle. `casting_spec`, `promises` and `checklist_promise` are only for the proofs. |
| heraldry/ | Charges make up arms, and a `commission` is one puzzle. |
| picture/ | Lighting turns height maps into pixels, and `lens` works out the view. |
| canvas/ | These need a browser's canvas. |
| state/ | `bench` has the open puzzle, `draft` its grooves and their Undo, and `saves` the browser's storage. `engraving` has the tool and a stroke's life. `hand` decides which pointer may cut, with `dialog_echo`, and `keys` and `zooming` take the other input. `aiming` has the cell that the tool is over, `looking` the view, `pouring` the replay, and `lamp` the light. |
| views/, app.stet | These draw the page. |
| player.tests | The page tests share these steps. |

The spec functions, the plain pour and the plain search check the code by being separate from it, so don't merge them with it.

A save holds grooves and not arms. Arms are worked out again from a seed, so a change to heraldry/, the master or the wax can put saved grooves on a different puzzle. A pinned puzzle's test then fails, so don't just update its answer.

The page uses Stet's look, icons, dialog, toasts, shortcuts, extra/undo, extra/gestures and the rules of extra/zoomable. It leaves out zoomable's frame, because that takes a drag and the arrows to pan and here they cut, and its buttons, because they lie over the picture and would hide cells. It also leaves out tooltips, because each tool's use is written beneath it, which works on a touch screen too.
