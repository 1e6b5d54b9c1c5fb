# Engrave the Signet

A puzzle about casting a wax seal. You're given a brass die with a coat of arms sunk into it, and one blob of wax that has to fill every hollow before it sets.

It's a web page written in Stet, whose pages are experimental. It has been tried only in Chromium.

    stet run --watch    # serves the page
    stet test           # needs Node 22.15 or later, and Chromium
    stet release        # writes the site to site/dist

## How to play

1. Drag across the brass to cut **wide** runners from the round well to every hollow.
2. Cut **narrow** vents from the corners that will fill last, out through the rim.
3. Pour the wax, and lift the signet to see your seal. The pointer moves the light.
4. Recut as often as you like. Blue rings show where air was trapped, and Hint shows a plan that works.

Filling 90% of the crest earns one star, and all of it two. The third is for doing that with no more scars than par, which is what the Hint's plan leaves. The Cabinet has eight patrons, and makes arms for any name that you type. The browser keeps your grooves and your best seals. The **?** button lists the keys.

## How the wax behaves

The die is a disc of hexagonal cells, and any two cut cells that touch are joined. Molten wax loses a degree at each tick, and sets at 0°. While it's molten at the rim, it spills.

| Cell | Ticks to enter | Degrees lost on entering | Scars |
|-|-|-|-|
| Wide groove | 1 | 1 | 2 |
| Hollow | 2 | 1 | 0 |
| Narrow groove | 4 | 8 | 1 |

The brief left these open:

- Air doesn't compress. So with no vent, no wax enters at all, not even into the well.
- Wax "in the seal" includes the well and the grooves. The disc beneath, which takes the legend and the ornament, is a soft wafer and is no part of the blob.
- The seal isn't a mirror image of the die, so that a bubble is in the same place on both.

## The rules that it keeps

**Proved,** for every die and every blob, in site/src/rules:

- Wax poured equals wax in the seal plus wax spilled or left over, in whole cells, at every tick.
- A pocket of air with no open path to the rim never fills.
- Wax that has set never moves again. It stays in its cell, and new wax comes only from the well's middle or from molten wax beside it. Nothing spills unless there's molten wax at the rim.
- Wax does advance. Beyond the well's middle, vented air with hot enough wax beside it fills when its turn comes, unless the blob has run out.
- No tool can add to the crest or take from it.
- The stars follow from the filled cells and the scars as described above. Counting those is only tested.

**Checked for each puzzle:** it has an answer. Arms are set only once the Hint's plan has filled them with the blob that you're given. That the search finds such arms is tested, for the patrons and a dozen names.

**Only tested:** which cells are neighbors and which are the rim, the speeds and the cooling, that a pour starts and ends, the replay, the reasons given for empty cells, strokes, saving, and all that the page draws or says.

## The code

| In site/src | |
|-|-|
| rules/ | The grid, the die, the pour, the verdict, and the master engraver who solves each puzzle |
| heraldry/ | Charges, coats of arms and commissions |
| picture/ | Height maps, and the lighting that turns them into pixels |
| canvas/ | What needs a browser's canvas |
| state/, views/ | The page |

A save holds grooves and not arms. Arms are worked out again from a seed, so a change to heraldry/, the master or the wax can put saved grooves on a different puzzle.

The page uses Stet's look, icons, dialog, toasts, shortcuts and extra/undo. It leaves out extra/zoomable, because that takes a drag to pan and here a drag cuts, and tooltips, because each tool's use is written beneath it, which works on a touch screen too.
