# Engrave the Signet

A puzzle about casting a wax seal. You're given a brass die with a coat of arms sunk into it, and one blob of wax that has to fill every hollow before it sets.

It's a web page written in Stet, whose pages are experimental. It has been tried only in Chromium.

    stet run --watch    # serves the page
    stet test           # needs Node 22.15 or later, and Chromium
    stet release        # writes the site to site/dist

## How to play

1. Drag across the brass to cut **wide** runners from the round well to every hollow.
2. Cut **narrow** vents from the corners that will fill last, out through the rim.
3. Pour the wax, and lift the signet to see your seal. The pointer moves the light, and so do the Left and Right keys.
4. Recut as often as you like. Blue rings show where air was trapped, and Hint shows a plan that works.
5. Zoom in to cut single cells, and point at one to read what the wax did there.
6. If the wax set too soon, wind the replay back and warm the die, to see what 20° more would do.

Filling 90% of the crest earns one star, and all of it two. The third is for doing that with no more scars than par, which is what the Hint's plan leaves. The Cabinet has eight patrons, and makes arms for any name that you type. The browser keeps your grooves and your best seals. Tabs that have the same die open share its grooves, and a cut in one clears Undo in the others. Changing tools or leaving the die ends a stroke and keeps it, though see "Fingers" below for one that has hardly begun. If one die's save is damaged, only that one is lost. The **?** button lists the keys.

**Restore best** replaces all of a die's grooves with those of the seal that the Cabinet keeps for it, each with its width. That's one step of Undo, and is saved and shared between tabs as any cut is. A stroke that's under way is ended and kept first, so Undo brings it back. The button is disabled when the die has no kept seal, or already has just its grooves. It never changes the Cabinet or another die.

**The checklist** says that a hollow is "joined up" just when it has a way in from the well and a way out to the rim that share no cell outside that hollow, and the way out doesn't go through the well. Either way may pass through other hollows, and vents may share a way out. A hollow with no way in "needs a runner", and one with a way in but no such pair "needs a vent". "Joined up" doesn't promise that the hollow will fill, since the wax may still set, run out or trap its air.

## The loupe

**Magnifying.** The power runs from 1× to 4×. Zoom in and Zoom out, or + and -, step to the next of 1×, 2× and 4×, about the view's middle. The wheel and a pinch zoom smoothly, about the pointer or the fingers. The view is square, and never goes beyond what 1× shows. The power is shown to a tenth, and reads 1×, 2× or 4× only when it's just that.

**Moving about.** Two fingers drag the view, and so does Look (key 4), which never cuts. While the die holds wax every tool acts as Look, though at 1× a finger scrolls the page. The arrow keys bring the view along to keep the tool in sight, without ending a stroke. So does Space, so that it never cuts unseen.

**Close work.** From 2× up, every cell is outlined. Hollows and the well are dark with a thin border, wide grooves have a thick orange one, and narrow grooves a small green one. Burnish then rubs out only the cells that it passes over. Outlines, chalk and rings are drawn afresh for each view, while the pictures of brass and wax are only enlarged.

**Strokes.** Zooming by button, key or wheel ends a stroke and keeps it, unless the power is already at that end. Above 1×, a stroke that's dragged out of view is cut as far as the edge, and ends there. Burnish reaches no farther off the die than on it: the cell under the pointer and, below 2×, the six beside it, as if the cells went on past the rim. That goes for a drag too.

**Fingers.** A finger cuts only if it's the only one on the page, from when it lands until it has gone 10 pixels or lifted. Otherwise the grooves, Undo and Redo stay as they were, whichever finger landed first, so no finger of a pinch ever changes a groove. If the view's edge, a zoom or a change of tool ends its stroke before then, the stroke waits unsaved, and is kept once the finger has gone that far or lifted. Pouring, Restore best and leaving the die can't wait, so they drop it.

Two fingers zoom if both land inside the view's square, corners included. If only one does, it drags the view. A finger that lands once another has cut for 10 pixels is ignored, as is one beside a pen or a mouse that's cutting. With Look, a second finger may land at any time. At 1×, a lone finger in a corner scrolls the page.

**After a dialog.** For half a second after a click or a tap closes the Cabinet or "How to play", a press within 30 pixels of it starts no stroke. Any other press cuts as usual.

**Reading a cell.** A line names the cell that was last pointed at, touched or reached by the arrow keys. If a zoom brings another cell under a resting mouse, it names that one. It's blank off the die, and on a die that hasn't been pointed at yet. After a pour, all but brass add what happened:

| The cell, at the tick that's shown | Its reading |
|-|-|
| Has wax | "filled at tick 41, at 39°", with the heat once the wax had entered. The first wax enters at tick 1 |
| Is empty, before the last tick | "empty so far" |
| Is an empty cell of a hollow, at the last tick | "had no runner", "the wax ran out", "the wax set too soon" or "air trapped at tick 53". That's the first tick that left it no open path to the rim, or 0 if it never had one |
| Is any other empty cell, at the last tick | "stayed empty" |

Once the die is recut, readings tell of that pour until the next pour, another die or a reload, just as its rings do. A cell that's now cut differently gives only its name.

**What's kept.** The view lasts through pouring, replay, Undo and Restore best. The lifted seal, the saved picture and the Cabinet are always whole, with no outlines or reading, and recutting returns to the view that was left. The view isn't saved, so another die or a reload begins at 1×, and each tab has its own.

## Warming the die

**Warm the die** sits with the replay. It gives all the molten wax 20° more, at the tick that's shown, and adds no wax. The pour then plays on from that tick in place of its old ending, even if the replay was standing still. Everything up to and including that tick stays as it was, so the extra glow shows just after it. A reading still gives the heat with which the wax entered its cell.

**Wax that has set isn't warmed.** The ticket says "the wax in the die", but melting it would break the brief's rule that wax that has set never moves again. So a vent that has frozen stays shut, and a runner that has frozen feeds nothing more.

The button can be used once in a pour, and only at a tick when some wax is molten. So it's disabled before any wax has entered, and also at the last tick, where the replay says to wind back. Afterward the replay says "Warmed at tick 20.", whichever tick it shows. The next pour begins unwarmed.

A warmed pour is a trial. It's judged as any other, and its picture can be saved, but it never changes the Cabinet or what Restore best brings back. Its rings and readings last after a recut, as any pour's do. If the blob had already run out, warming moves no wax, but if it makes stalled wax hot enough to go on, the cells beyond are then blamed on the wax running out.

## The rim

The legend is "✠ SIGILLVM ·" and then the name in capitals, clockwise from the top. The name has the order and the joins that it has in the heading, whose left to right is the rim's clockwise. The die, the seal, the saved picture and the Cabinet all have the same legend.

A name in Latin, Greek or Cyrillic is spaced out letter by letter, and so is one in Armenian, Georgian, Ethiopic, Thai, Lao, Chinese, Japanese or Korean. A name that has any other script in it, or whose letters would overlap, is set as one line and bent round the rim. That line is set smaller if it must be.

## Limits

- Cells fill on a shared beat. So a run of narrow cells takes four ticks each, but the first takes from one to four, and a single narrow cell may not slow the wax.
- Warming works the pour out again, so it pauses the page for as long as pouring does.
- A browser that's killed can lose the last minute of saves, and two tabs that save at once can lose a change.
- If the text that holds all the dies' grooves is cut short, every die opens blank, with no notice.
- Two encodings of "Zoë" are two names, each with its own arms.
- So are two names that differ only by a curly and a straight apostrophe, or by a doubled space.
- A groove can be drawn touching a hollow's tip without being joined to it, as at Osric's stars, and it's the checklist that's right.
- A palm that lands before a pen cuts its cell, and the pen's stroke is ignored.
- A double click on the open die's tile can press a button behind the Cabinet. With Isolde's die open at 1280 by 800, one at pixel (1000, 460) pressed Clear, and Undo brought the grooves back.
- The wheel never scrolls the page from over the die, even at 1×.
- Going back along a stroke takes that part back, so a runner can't be retraced to branch from it without lifting.
- Warming can come too late to help a front that has already set, and the page doesn't say so.
- "The wax ran out" can hide a second cause, such as too little heat or a missing vent.

## How the wax behaves

The die is a disc of hexagonal cells, and any two cut cells that touch are joined. A cell's turn to fill comes every so many ticks, counted from the start of the pour. Molten wax loses a degree at each tick, and sets at 0°. While it's molten at the rim, it spills.

| Cell | Ticks between turns | Degrees lost on entering | Scars |
|-|-|-|-|
| Well | 1 | 1 | 0 |
| Wide groove | 1 | 1 | 2 |
| Hollow | 2 | 1 | 0 |
| Narrow groove | 4 | 8 | 1 |

The brief left these open:

- Air doesn't compress. So with no vent, no wax enters at all, not even into the well.
- Wax "in the seal" includes the well and the grooves. The disc beneath, which takes the legend and the ornament, is a soft wafer and is no part of the blob.
- If the blob runs out partway through a tick, spills are served first, and then cells in the order of their numbers. A cell that misses out is blamed on the wax running out, even if the others shut it in.
- The seal isn't a mirror image of the die, so that a bubble is in the same place on both.

## The rules that it keeps

### Proved

The proofs cover the game's rules, and not the page. That the buttons, the pictures, the Cabinet and the saves follow those rules is only tested. A proof also says nothing about a call that panics.

**The brief's three rules** hold for every die and every blob, warmed or not. They're in rules/pour.stet and rules/promises.stet.

- Wax poured equals wax in the seal plus wax spilled or left over, in whole cells, at every tick. The wax in the seal is just the cells that have filled.
- A pocket of air with no open path to the rim never fills.
- Wax that has set never moves again, even if the die is warmed. It stays in its cell, and neither spills nor feeds another. New wax comes only from the well's middle, or from molten wax beside it.

**The pour**

- Air that has a way out fills when its turn comes, if the wax that feeds it is hot enough and the blob hasn't run out. It fills no sooner.
- A wide groove's turn comes more often than a narrow one's.
- Wax loses a cell's degrees on entering it, and a degree at each tick. Every pour ends, with all the wax in the die set.
- Each molten cell at the rim spills one cell of wax at each of its turns, while the blob lasts. No wax comes back from a spill, or goes back into the blob.
- The record that's replayed and judged has every cell and figure just as the pour had it, at every tick.

**Warming**

- It gives each cell of molten wax 20°, and changes no other cell and no figure. Up to and including its tick, the pour is just as it was.
- It's allowed just when the pour hasn't been warmed, and has molten wax at that tick.
- A seal is fit to keep just when its pour wasn't warmed and it has a star.

**Cutting and judging**

- No tool can move the crest or the well, add to them or take from them.
- A tool changes just the brass and grooves in its stroke. Which cells make up a stroke is only tested, and they aren't always those that the pointer crossed: a wobble is straightened, going back along a stroke takes that part back, and below 2× Burnish takes in the cells on each side.
- The stars, percentage and scars follow from the filled cells, the grooves and par, as "How to play" says. Of two seals for one puzzle, the one that's ranked better never has fewer stars.
- Every empty cell of the crest is counted as a flaw, and no other is.
- A die's grooves, cut again into its blank, make that very die. So it earns the same stars, percentage and scars when it's poured unwarmed.
- Every puzzle that's set has an answer: the Hint's plan can be cut into the blank die, and earns three stars. Each plan is checked by a real pour every time, and what's proved is that nothing can skip that check. The search panics if 200 tries all fail it. That par is no more than the plan's scars is only tested.

**The checklist**

- A hollow that's said to need a runner or a vent gets no wax, from any blob, warmed or not. So every hollow of a Hint's plan is "joined up". That the checklist passes no others than its rule allows, and which of the two it asks for, is only tested.

**The loupe**

- A cell reads as filled just when it has wax at that tick, and gives the very tick and heat with which the wax entered.
- An empty cell is "empty so far" until the pour is over. Then a hollow's cell gets a reason, and any other "stayed empty". Which reason it gets is only tested.
- Air that's said to be trapped at some tick had no path to the rim then, and had one at every earlier tick.
- The power is always from 1× to 4×. To a billionth of a cell, the view never goes beyond what 1× shows, and a point of the die is found where the view puts it.

### Only tested

- **What the proofs take as given:** which cells are neighbors, on the face or at the rim, and the table's ticks and degrees. rules/model.tests has a plain pour that measures the grid and has its own numbers, and compares the two at every tick, warmed and unwarmed.
- **What they leave open:** which cells get the last of the blob, and the reason that's given for each empty cell. A cell that more wax would have filled is always blamed on the wax running out, though one that's blamed on that may need a vent or more heat as well.
- **The checklist's rule,** which rules/report.tests compares with a plain search for the two ways, on drawn tangles of grooves.
- **That the search finds a puzzle,** for the patrons, some twenty names and generated seeds, and that its arms make a blank die with separate hollows. No claim says that par is low or that the blob is tight.
- **That puzzles stay as they are.** The crest, well, wax, heat and par are pinned for the patrons and nine names. So are the three wells, and the cells of every charge in every place. A save from the first version has to go on earning its three stars.
- **That the page pours the die on the bench, with its puzzle's blob.** The `tested claim`s in state/ check that after every event of every page test. They also check that the tool that's shown is the one that cuts, at the breadth that's shown, and that no stroke outlives its die.
- **All that the page draws or says.** A full hollow is drawn with wax in every pixel, and an empty one with none. The pictures blend cells together, and draw a bubble a little larger than its cells. A spilled drop never changes once its vent has set.
- **The rim,** which canvas/lettering.tests reads back from the page's pixels. Drawn mixes of Latin, Hebrew, Arabic and digits are compared with a plain model of the heading's order and joins. Those tests need fonts for these scripts, and have been run with Liberation and DejaVu.
- **Restore best:** that it reads the right seal back from the save and starts from a blank die, that one Undo reverses it, and that it changes no seal and no other die. The Cabinet pictures that seal, whatever has been cut since.
- **The loupe on the page:** that zooming, moving the view and reading cut nothing and change no pour, with any tool in hand, and that the cell that's cut or read is the one drawn under the pointer. The tests find each place by measuring the brass's picture. Every cell's reading is also compared with the plain pour at every tick. Fingers have only been simulated, and never tried on a real phone.
- **That no cut is made by accident:** by a finger of a pinch, wherever it lands or slips, by Burnish from off the die, or by the second press of a double click that closes a dialog.
- **Warming on the page:** that it happens at the tick that's shown, and gives the same saved picture whether the wax was flowing or being replayed. The wax is drawn as before up to that tick, and a hollow that had set doesn't glow again. A warmed seal leaves the Cabinet and Restore best as they were, and the next pour is unwarmed.
- Strokes, Undo, the replay's controls, the lamp and saving, in one tab and in two. That includes which par a seal is judged by, and which seal is kept.

## The code

| In site/src | |
|-|-|
| rules/ | The grid, the die, the pour, the verdict, a cell's reading, and the master engraver who solves each puzzle |
| heraldry/ | Charges, coats of arms and commissions |
| picture/ | Height maps, the lighting that turns them into pixels, and the lens |
| canvas/ | What needs a browser's canvas |
| state/, views/ | The page |

A save holds grooves and not arms. Arms are worked out again from a seed, so a change to heraldry/, the master or the wax can put saved grooves on a different puzzle. That's what it means if a pinned puzzle's test fails, so don't just update its answer.

The page uses Stet's look, icons, dialog, toasts, shortcuts, extra/undo, extra/gestures and the rules of extra/zoomable. It leaves out zoomable's frame, because that takes a drag and the arrows to pan and here they cut, and its buttons, because they lie over the picture and would hide cells. It also leaves out tooltips, because each tool's use is written beneath it, which works on a touch screen too.
