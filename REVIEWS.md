# Reviews

## 2027-01-09, at 7ea3237

One bug was found. Everything was tried on the built page, in Chromium.

- The cards of 660 random cakes, and of 70 bare ones with up to 200 portions, were cut by a reader
  written for this review, in both units and with Round figures on and off. No card gave a wrong
  count, came too near a topping, named a wrong portion for a guest or left a stray portion unnamed.
- On 445 random cakes with pins, any suggested moves were made, and the cake was arranged twice,
  taking any offer. No pin moved, each offer worked, and arranging again changed nothing.
- Also tried: odd numbers and lettering, files that were cut short, doubled or nested, two tabs, a
  killed browser, full storage, keys behind a dialog, page counts on A4 and Letter, and 200 portions
  with 60 guests, which took 9 seconds to arrange. Nothing was tried on a printer or a phone.

### Bug: the card gives a wrong size for a marked portion, most of all with Round figures

**Input.** Choose New, then A bare cake (25 cm round, Wedges, margin 10%, centimeters). Set Large to
30, add a rose and leave it in the middle. On the Cutting card, tick Round figures.

| Portion | "Take note" says | Cutting by the card's steps gives |
|-|-|-|
| 21 | 16% too small | 44% too small |
| 17 | 16% too small | 32% too small |
| 18 | 16% too small | 5% too **large**, which is within the margin |
| 7 | 72% too large | 90% too large |

**The right answer.** The notes should give the sizes that the card's own steps give, as they do for
portions that aren't marked in the picture. This card also says "By the figures below, portion 12 is
23% too small", so that reads as the smallest portion. Nothing tells the baker that a guest gets
little over half of one.

**What it did.** The notes for marked portions are the same with the box on or off. With it off
they're wrong by less: portion 23 is said to be 16% too small, and comes out 6% too small. It
happens in all three styles. With the box on, about one random card in seven had a note that was
wrong by more than 12 points.

### For the owner to decide

README.md allows each of these, or could be read so, but each could hurt a user.

1. **Should old versions of one order push another off the list under New?** Make cakes for Carol,
   Ann and Bob. Then go back and forth between Ann's and Bob's, changing the margin each time. After
   19 switches Carol's is gone from the list, with no warning, though there are only three orders.
   The 20 places hold ten versions each of the other two, with nothing to tell them apart.
2. **Should a round figure give way to the margin?** A bare 25 cm cake in 30 wedges gets six portions
   that are 17% too small. With a few flowers and 43 or 51 wedges, fair portions came out as much as
   44% too small or 52% too large. The card names them, but the result beside it still says that
   each portion is within the margin.
3. **Should the page say when the saved design can't be read?** With the saved text cut short, it
   opens the birthday example and says nothing.
4. **Should a pin keep its proportion even at the edge?** In the birthday example, pin Mia's rose,
   and set the diameter to 15 and then back to 30. The smaller cake pushes it off the border, so it
   ends 11.6 cm from the middle, where it was 12.4.
