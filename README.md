# Cake Cutting Planner

This web page helps a bakery plan the top of a cake together with its knife cuts, so that the
portions come out fair and the roses stay whole. It prints a full-size decorating guide for the
bench, and a cutting card for the box.

It has no server, and keeps your design in the browser. It's written in Stet, whose pages are
experimental, and it has only been tried in Chromium.

## Plan a cake

Start the page from this folder. That needs Node 22.15 or later.

    stet run --watch

Open http://127.0.0.1:8080, and plan a cake for six, with a rose each for two children:

1. Choose **New**, and then **A bare cake**.
2. Click **Rectangular**. Type 30 in **Width**, 20 in **Depth**, 6 in **Small** and 0 in **Large**,
   and press Enter after each. The sizes are in centimeters.
3. Under **Guests**, type `Mia` and `Bo` on two lines, and click **Add and arrange**. The page
   places two roses, and says "6 fair portions".
4. Open **Cutting card**. It saves portion 1 for Mia's rose and portion 3 for Bo's, and its steps
   are:

   > 1. Cut 2 strips from side to side. From the back: 10.0
   > 2. Cut portions 1–6, strip by strip. From the left: 10.0 20.0

You can also add flowers and a message from the tray, and drag them into place while the cuts slide
and lean out of their way. Click a flower to pin it, or to promise it to a guest. The cuts then try
to give that guest a portion of their own. **New** has more examples, and **Help** lists the keys.

To put the page on a host, run `stet release`, which writes it to site/dist.

## The rules

### Portions

- The cuts give exactly the ordered number of portions, or the page says that they cannot.
- A portion is marked if it strays from its intended size by more than the chosen margin. One that's
  right on the margin isn't.
- A portion's size is the area of its top. The whole cake is served, and a large portion is 1¼, 1½
  or 2 times a small one.
- Less than a third of the intended size doesn't count as a portion, and an order whose portions
  would be under 5 cm² is turned down.
- A cake is from 10 to 80 cm each way, with up to 100 portions of each size and 60 decorations.

### Cuts

- No suggested cut passes through a solid decoration, and the knife keeps more than 2 mm from one.
  Flowers, strawberries, hearts, stars and a plaque that stays are solid. Cream, piping and a plaque
  that's lifted off are soft.
- "Can't cut" means that the search found no way, and not that none exists. It tries a limited
  number of lines, each of which cuts one piece in two from edge to edge. It tries the chosen style,
  then any angle, and then rows. So a plan or a set of moves may not be the best there is, and a
  large, crowded cake gets no longer a search than any other.
- Cuts are searched for only after a change to the cake, the portions, the way of cutting or a
  solid. Adding, changing or removing something soft changes no cut and no portion's number.
- Even after a search the cuts stay, unless the change breaks them or better ones are found. So a
  cake can get different cuts if it's reached another way, and its cuts are saved with it.
- While a plaque's words are typed, or a solid is resized, the cuts follow in a hurry. They're
  searched for properly once that's over.

### Decorations

- A click on a decoration that moves nothing opens its settings, changes no cut and is no step of
  Undo. A click or a drag on the cake straight after typing goes as it does with Enter pressed
  first, so any change in the cuts belongs to the typing.
- A change of color or of a name moves nothing.
- A decoration is warned of just when it overhangs, which means that some of it lies beyond the
  cake's edge. Touching the edge doesn't count. A topping counts by the circle of its size, a plaque
  by its outline, and piping by a band along its curve, as deep as its letter size. Piping with no
  words never overhangs.
- The result names each overhang and has no green tick, and each sheet of the guide says that
  something overhangs. That changes no cut, moves nothing and doesn't stop printing.
- A message's line always runs left to right. In Hebrew or Arabic, that puts punctuation and Latin
  names at the wrong end.

### Suggested moves and pins

- If a portion is marked or a guest is let down, the page looks for moves of up to 2.5 cm that would
  help. It shows them on the cake, and makes them at a click. A move keeps off the 4 mm border, and
  goes no further onto lettering, cream or another solid.
- Any solid can be pinned, and then neither a suggested move nor arranging ever shifts it. It can
  still be moved by hand, and stays pinned. It keeps its place in proportion when the cake is
  resized, as far as the edge allows.
- Pins are saved, change no cut and never show on paper. A duplicate isn't pinned, and a plaque's
  pin doesn't count while it's piped or lifted off.
- Pins are mentioned when a fault remains that no move mends, or no arrangement is found.

### Guests and arranging

- Each promised decoration is a guest of its own, since two children can share a name.
- A guest list adds a promised topping for each name, even a repeated one, and then arranges the
  cake. Names are trimmed, and blank lines are skipped.
- The whole list is refused if a name is over 40 letters, the cake would pass 60 decorations, or
  more guests would be promised that size of portion than the order has. A list that isn't added
  stays until the page is reloaded.
- **Arrange** moves every promised topping that isn't pinned, and nothing else. Every guest gets a
  portion of their own, of the promised size, or else nothing changes. An arranged cake keeps all
  the other rules, and arranging it again at once changes nothing.
- Each topping that's placed ends at least 4 mm from every cut and from the edge, and on no other
  decoration. Here piping counts as a band as deep as its letter size, with round ends.
- If no solid had to stay put, no portion is marked and Rows has no slanting cut. Otherwise cuts may
  slant, with as few marked portions as the search finds.
- "No arrangement" means that the search found none. It tries strips or wedges with the portions in
  different orders, so Any angle gets plain cuts too. It takes no account of where the unpinned
  toppings were. It keeps to exact sizes where it can, and uses some of the margin if a topping
  needs it.
- When it finds none, the page offers the largest smaller size that it found to work, if there is
  one. That shrinks just the unpinned guests' toppings that are larger. The search keeps a little
  more than 4 mm, so a topping that would fit with exactly that is offered a millimeter smaller. The
  offer lapses when the design or the list changes.
- If the design, or a list that's being added, changes while the page is still working, the result
  is dropped and the page says so.

### The cutting card

- Each figure is a whole millimeter, a sixteenth of an inch or a minute of the clock, and never
  finer. The cake's size, in the heading, is shown as in its field, even in hundredths of an inch. A
  cut that grazes the right or front edge may name that edge in place of a distance.
- The figures keep the rules for portions and cuts too, and are rounded away from a solid to keep
  more than 2 mm from it. If that takes a portion past the margin, the card says so, and no other
  figure is tried for that.
- Where no figure keeps 2 mm, the cut is **tight**. Its figure has "about" before it, and keeps more
  than 1 mm from every solid. The picture shows which cuts are tight, and the card says once to
  steer them by eye. A cut that's square to its strip isn't given a slant to save it from being
  tight.
- If even tight figures can't be found, the card gives only the picture.
- "Take note" has each portion that's past the margin, in the picture or by the figures. It gives
  the size that the figures leave, or says that they bring the portion within the margin. With nine
  notes or more, the picture is smaller, to leave them room.
- A note's percentage is within one point of what following the card gives, going by areas that are
  rounded to 1 mm². So for a tiny portion it can be slightly further from the exact area. The
  picture, the other screens and a card without figures have the picture's percentages.

### Round figures

- With **Round figures** ticked, the card prefers half centimeters, quarter inches and steps of five
  minutes, and its key says so. A point on a right or front edge that isn't at a round figure names
  that edge.
- The box changes nothing but the card, which keeps its rules either way. The picture, its numbers
  and the heading stay as they are, just the same cuts are tight, and a card with only a picture
  stays so. Ticking it never adds a note or raises one's percentage.
- The box starts off. Like the unit, it's remembered for every cake, apart from the design and Undo.
- A figure becomes the round one that's nearest to the picture's cut, or else the one on the cut's
  other side. If neither will do, it stays fine, and the others are still rounded. One won't do if
  it would:
  - make a cut tight, or take the knife past a solid or the middle of a portion;
  - put the cut more than one round step from the picture's, or its end more than 2 mm from where
    the knife stops;
  - take a portion past the margin, or leave one further out that's past it with the box off;
  - leave less than a third of a portion, or a later cut with no figure.
- The page goes over the card until no fine figure can be rounded by itself. Its search for figures
  that can only be rounded together is limited, so another choice might round more.

### The decorating guide

- The guide is full size, across sheets of A4 or Letter. A mirrored guide is laid face down.
- On the taped sheets, each topping's caption can be read whole. It's centered under its topping,
  unless it would run off the paper or cover a cross or another caption. Then it goes to a free
  place close by, with a line back to its topping. Only a heap of toppings can push one further off,
  and if the paper has no free place left, it stays where it is.

### Saving and Undo

- Every tab shows the same design, which outlasts a crash. A saved design that can't be read gives
  way to an example, and the page doesn't say so.
- A design can be downloaded, and opened again from a file of up to 1,000,000 bytes.
- Undo goes back 200 steps, and lasts until the page is reloaded or another tab makes a change. A
  run of typing in one field is one step. So is a list, an arrangement or an accepted offer.
- The list under **New** keeps 20 cakes that made way for another, newest first. When one has to go,
  it's the lowest whose Order name also appears higher up. Only if there's none does the lowest of
  all go, and the page doesn't say so.
- Order names match exactly, apart from spaces at their ends, and a blank name matches nothing. So
  old versions of a cake with no name can still push an order off that list.

## What's proved, and what's only tested

These commands run the proofs and the tests:

    stet prove --thorough
    stet test --thorough --scripts

The searches for cuts, moves, arrangements and figures aren't trusted. What they propose is
**checked on every call**, and so are the cuts in a file. These things are **proved** of anything
that passes:

- **Portions.** The cuts leave exactly the ordered portions, none under a third of its size, and
  they add up to the cake. Each is marked just when it's past the margin, with a percentage that's
  right to one point. An order is turned down as empty, or for portions under 5 cm², just when
  that's so. Here and on the card, areas are rounded to 1 mm².
- **Cuts.** No cut in a plan comes within 2 mm of a solid. A topping counts at its full size, and a
  plaque as longer than its words and 1.4 times as deep as its letter size. The plan that's kept
  with a design is for that design, even during a drag or after an undo, a file or another tab's
  change.
- **"Can't cut".** The page gives up on any other order only if the previous cuts won't do and the
  search has failed. The check accepts any cuts that give the right portions and that it finds
  clear, as it does a square cut with room to spare.
- **Moves.** Only unpinned solids move, by just the listed amounts, and only on the cake that the
  moves were found for. They give the very plan that was promised. If there was a plan before, this
  one has fewer marked portions and let-down guests, counted together. Each is checked to be at most
  2.5 cm, and to end 3 mm or more inside the edge.
- **Lists.** A list is refused just when it's empty or breaks one of its three limits. Otherwise it
  adds just the chosen topping for each name. An offer shrinks only the unpinned guests' toppings
  that are larger.
- **Arranging.** Only the cuts and the unpinned guests' toppings move, and the design gets the very
  plan that was checked. Each guest has their own portion, of the promised size. Each placed topping
  has its 4 mm, and overlaps no topping or cream. If no solid had to stay put, no portion is marked
  and Rows has no slant. Keeping off piping and plaques is only tested.
- **The card.** The figures' cuts give the ordered portions, each small or large and with its solids
  as in the picture, and none under a third of its size. Each cut keeps more than 2 mm from every
  solid, or is tight and keeps more than 1. A portion has a note just when it's past the margin, in
  the picture or by the figures. The note has a percentage just when the figures leave it so, and
  that's right to one point.
- **Round figures.** All of that holds for them too. Rounding off is checked on every call to keep
  the same cuts tight and each portion as fair, or else the fine figures stay. From that, it's
  proved to add no note on a size and raise no percentage.
- **Overhangs.** A topping or a plaque is picked out just when its outline doesn't fit on the cake.
  Piping is only tested.
- **The guide.** Its sheets overlap and reach past the cake, and each caption's room is all on them.
- **The list under New.** A cake goes only from a full list, and one at a time. No Order name is
  lost while another has two places.

Every other rule is **only tested**, and so are these jobs that the proofs rest on:

- The searches have to find an answer, and a good one, and the check has to find a slanting cut
  clear if it has room to spare.
- The geometry splits a piece, orders its corners, measures its area and tells which portion a point
  is on. A round cake is cut as a polygon of 360 sides, and a cut's ends are rounded to 0.1 mm.
- The page works out the intended sizes, reads the guests' names, counts the guests on the cake and
  tells who's let down.
- The card turns each figure into a cut near the picture's, and puts the steps and notes into words.
- The screens and printouts show the answers truly, saving keeps them as they are, and the page
  doesn't panic. Nothing has been tried on a real printer.

The tests use four slow models, which are kept apart from the code that they check. One floods a
millimeter grid to count the pieces, and one measures a piece by what can be seen from a point on
it. A third cuts the cake as the card's words say, and shares only the code for polygons and the
cake's outline. The last goes round a decoration's edge, to see how far it overhangs.

Cakes with thirty portions and eight children's flowers are drawn at random. Each has to get a plan,
during a drag too, and a card with figures. Of a fixed thirty, 27 must have no marked portion, and
28 no fault once the suggested moves are made. Of the figures for a fixed 24, 17 in 20 must come out
round.

In Chromium on a desktop, such a cake took about a second to arrange, and up to five to find a size
to offer. With 200 portions and 60 flowers or so, either took under ten, and rounding off took up to
one.

## The code

It's all in site/src, and most files have their tests beside them. helpers.tests has what the tests
share. The top proofs/ has the searches that `stet prove` has saved.

- **rules/** has the design, the geometry and the proved checks, with their lemmas in its proofs/.
  Start with plan.stet. The checks see a decoration as a `Footprint`, in whole tenths of a
  millimeter. The searches and views see it as a `Patch`, in millimeters, and tenths.stet goes
  between the two measures.
- **search/** proposes answers for those checks.
  - planner.stet chooses the cuts, and project.stet ties a design to its plan.
  - adviser.stet finds small moves, and arranger.stet places the guests' toppings.
  - measuring.stet finds the card's fine figures, and rounding_off.stet makes them round. Both try
    their marks through drafting.stet.
- **studio.stet** has the state and its history. Read bursts.stet before you add a field.
- **views/** has the screens.

The page uses Stet's look, icons, tabs, menus, dialog, toasts, tooltips, shortcuts, file button,
data table and undo. It leaves out extra/zoomable, since there a drag pans the picture and here it
has to move a flower. It leaves out extra/panes, since the side panels gain nothing from being
resized.
