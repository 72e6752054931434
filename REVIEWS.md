# Reviews

## 2027-01-09, at 7ea3237

One bug was found. Everything was tried on the built page, in Chromium.

- The cards of 660 random cakes, and of 70 bare ones with up to 200 portions, were cut by a reader
  written for this review, in both units and with Round figures on and off. No card gave a wrong
  count, came too near a topping, named a wrong portion for a guest or left a stray portion unnamed.
- On 445 random cakes with pins, any suggested moves were made, and the cake was arranged twice,
  taking any offer. No pin moved, each offer worked, and arranging again changed nothing.
- Also tried: odd numbers and lettering, files that were cut short, doubled or nested, two tabs, a
  killed browser, full storage, keys behind a dialog, page counts on A4 and Letter, and 200 portions
  with 60 guests, which took 9 seconds to arrange. Nothing was tried on a printer or a phone.

### Bug: the card gives a wrong size for a marked portion, most of all with Round figures

**Input.** Choose New, then A bare cake (25 cm round, Wedges, margin 10%, centimeters). Set Large to
30, add a rose and leave it in the middle. On the Cutting card, tick Round figures.

| Portion | "Take note" says | Cutting by the card's steps gives |
|-|-|-|
| 21 | 16% too small | 44% too small |
| 17 | 16% too small | 32% too small |
| 18 | 16% too small | 5% too **large**, which is within the margin |
| 7 | 72% too large | 90% too large |

**The right answer.** The notes should give the sizes that the card's own steps give, as they do for
portions that aren't marked in the picture. This card also says "By the figures below, portion 12 is
23% too small", so that reads as the smallest portion. Nothing tells the baker that a guest gets
little over half of one.

**What it did.** The notes for marked portions are the same with the box on or off. With it off
they're wrong by less: portion 23 is said to be 16% too small, and comes out 6% too small. It
happens in all three styles. With the box on, about one random card in seven had a note that was
wrong by more than 12 points.

### For the owner to decide

README.md allows each of these, or could be read so, but each could hurt a user.

1. **Should old versions of one order push another off the list under New?** Make cakes for Carol,
   Ann and Bob. Then go back and forth between Ann's and Bob's, changing the margin each time. After
   19 switches Carol's is gone from the list, with no warning, though there are only three orders.
   The 20 places hold ten versions each of the other two, with nothing to tell them apart.
2. **Should a round figure give way to the margin?** A bare 25 cm cake in 30 wedges gets six portions
   that are 17% too small. With a few flowers and 43 or 51 wedges, fair portions came out as much as
   44% too small or 52% too large. The card names them, but the result beside it still says that
   each portion is within the margin.
3. **Should the page say when the saved design can't be read?** With the saved text cut short, it
   opens the birthday example and says nothing.
4. **Should a pin keep its proportion even at the edge?** In the birthday example, pin Mia's rose,
   and set the diameter to 15 and then back to 30. The smaller cake pushes it off the border, so it
   ends 11.6 cm from the middle, where it was 12.4.

## 2027-01-09, a second review, at b4b84bd

One more bug was found, a smaller one. The code is as it was, so the bug above is still open.
Everything was tried on the built page, in Chromium.

- 3,700 random clicks, drags and keys, some in the middle of a drag, with Undo, Redo and reloads
  among them. There was no panic, wrong count, cut too near a solid or wrong warning of an overhang.
- 609 sets of suggested moves were made. None took a solid off the cake, or more than a millimeter
  or so onto another decoration, and each left as many marked portions as it said.
- Cakes with a known fair answer: 378 bare ones at a 1% margin, 225 rings of roses and 374 grids of
  them. Only 19 grids had faults (see question 2). On 1,400 bare cakes, Round figures never changed
  the card's picture, or steps that were round already.
- Also tried: the guide's scale in a PDF, which is full size on A4 and Letter even with the longest
  titles; touch at a phone's width; downloads with odd titles, each opened twice; and 60 crowded
  flowers, where the longest wait was 18 seconds, to arrange. No real printer or phone was used.

### Bug: clicking a flower straight after typing a message is lost, and can make the cuts worse

**Input.** Choose New, then Sheet cake that needs a nudge. Click “Priya!”, choose "On a plaque that
stays", and change its words to `Bye`. Without pressing Enter or Tab, click the rose in the back left
corner, on the cake itself. Then press Undo.

**The right answer.** It should be as it is when Enter is pressed before the click. The rose's
settings open, the result is "28 portions, 11 marked", and one Undo brings back “Priya!”. A click
that moves nothing shouldn't change the cuts, or be a step of Undo.

**What it did.** No settings opened, and the result was "28 portions, **18** marked". Undo left the
words as `Bye`, and changed the cuts to those with 11 marked. With `Jo` it's 12 marked in place of 7.
The lost click and the extra step of Undo happen with piping too: in the birthday example, change
“Mia” to `Mila` and click Ava's rose. Some words and cakes don't show it.

### For the owner to decide

1. **Should mending a piped message change the cuts?** Choose A bare cake, make it rectangular and
   30 × 30 cm, set Small to 8 and add a message. Add and arrange eight guests. Then add "!" to the
   message, and press Enter. The knife's room at the nearest rose falls from 12 mm to 2.1, and six
   guests get other portion numbers, so a card that's been printed no longer matches. Nothing says
   so. The cuts changed on 23 of 119 arranged cakes. README.md lets the search replace cuts with
   better ones, but these lose the 4 mm that arranging gave.
2. **Should Rows find a plain grid of oblong portions?** Take a 30 × 30 cm cake for 32 large, with a
   2.8 cm rose in the middle of each portion of an 8 × 4 grid. Rows marks 8 portions and suggests 16
   moves, though the grid is exactly fair. Any angle gives fair portions, but nothing points to it.
   Grids of 10 × 3 and 12 × 5 had the same trouble on some sheet cakes.
3. **Should a message in Hebrew or Arabic run from right to left?** Its letters do, but the line
   doesn't. So in `מזל טוב!` the "!" is drawn before the first word, and a name in Latin letters goes
   at the wrong end too. A decorator who can't read the script would pipe it as it's drawn.
