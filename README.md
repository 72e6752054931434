# Cake Cutting Planner

A web page that plans the top of a cake together with its knife cuts, so that the portions come out
fair and the roses stay whole. It has no server, and keeps your design in the browser. It's written
in Stet, whose pages are experimental, and it has only been tried in Chromium.

    stet run --watch    # serves it at http://127.0.0.1:8080 (needs Node 22.15 or later)
    stet release        # writes the site to site/dist

## Using it

1. Choose a round or rectangular cake, the numbers of small and large portions, and a margin.
2. Add flowers and a message, and drag them into place. The cuts slide and lean out of their way as
   you go. Click a flower to promise it to a guest, and the cuts try to give it a portion of its own.
3. Or type the names under **Guests**, and the page adds a topping for each and places them to suit
   plain cuts. **Arrange** does that for the guests who are already on the cake. **Pin** anything
   solid that should stay where it is.
4. If a portion is marked or a guest is let down, the page looks for moves of up to 2.5 cm that
   would help. It shows them on the cake, and makes them at a click.
5. Print the **decorating guide**, which is full size across sheets of A4 or Letter, and the
   **cutting card** for the box, which has measured steps and says whose portion is whose. Tick
   **Round figures** for a card that's quicker to follow with a kitchen ruler.

**New** has examples, and up to 20 cakes that made way for another. A design can also be downloaded
and opened again. **Help** lists the keys.

## Its rules

1. The cuts give exactly the ordered number of portions, or the page says that they cannot.
2. No suggested cut passes through a solid decoration.
3. Any portion that strays from its intended size by more than the chosen margin is marked.
4. A card never gives a figure finer than an ordinary ruler or clock has.
5. No figure puts the knife through a solid decoration, and any that comes within 2 mm of one is
   shown as tight.
6. A decoration is warned of just when it overhangs.
7. An arrangement gives every guest a portion of their own, of the promised size, with 4 mm of room
   round each topping that it placed, or it changes nothing. An arranged cake keeps rules 1 to 6.
8. Neither arranging nor a suggested move ever shifts a pinned decoration.
9. Ticking or unticking Round figures changes nothing but the card, which keeps rules 1 to 5 either
   way.
10. Every percentage under "Take note" is within one point of what following the card gives, going
    by areas that are rounded to 1 mm². Ticking Round figures never adds a note or raises one's
    percentage.
11. Changing only piping, cream or a lifted plaque changes no cut and no portion's number.
12. A click on a decoration that moves nothing opens its settings, changes no cut and is no step of
    Undo.

The brief leaves the rest open, so it was decided like this:

- A portion's size is the area of its top. The whole cake is served, and a large portion is 1¼, 1½
  or 2 times a small one. A portion that's right on the margin isn't marked.
- Flowers, strawberries, hearts, stars and a plaque that stays are solid, and the knife keeps more
  than 2 mm from them. It goes through cream and piping, and under a plaque that's lifted off.
- Less than a third of the intended size doesn't count as a portion, and an order whose portions
  would be under 5 cm² is turned down.
- **"Can't cut" means that the search found no way,** and not that none exists. It tries a limited
  number of lines, each of which cuts one piece in two from edge to edge: in the chosen style, then at
  any angle, and then in rows. For the same reason, a plan or a set of moves may not be the best
  there is. A large, crowded cake gets no longer a search than any other.
- Each promised decoration is a guest of its own, even with the same name, since two children can
  share one.
- **The card's figures keep the rules too.** Each is a whole millimeter, a sixteenth of an inch or a
  minute of the clock, and is rounded away from a solid decoration, to keep more than 2 mm from it.
  Where that takes a portion past the margin, the card says so, and no other figure is tried for
  that. A cut that grazes the right or front edge may name that edge in place of a distance. The
  cake's size, in the card's heading, is shown as in its field, even in hundredths of an inch.
- **"Take note" goes by the card's steps.** It has each portion that's past the margin, in the picture
  or by the figures, with the size that the figures give. If they bring a marked portion within the
  margin, it says that instead. The picture, the other screens and a card without figures have the
  picture's percentages. With nine notes or more, the picture is smaller, to leave them room.
- Where no such figure is found, the cut is **tight**. Its figure has "about" before it, and keeps
  more than 1 mm from every solid. The card's picture shows which cuts are tight, and the card says
  once to steer them by eye. A cut that's square to its strip isn't given a slant to save it from
  being tight. If even tight figures can't be found, the card gives only the picture.
- With **Round figures** ticked, the card prefers half centimeters, quarter inches and steps of five
  minutes, and its key says that the figures are rounded. The picture, its numbers and the heading
  stay as they are. The box starts off, and is remembered as the unit is: for every cake, apart from
  the design and from Undo.
- **A round figure gives way to the rules.** It's the round one that's nearest to the picture's cut,
  or else the one on the cut's other side, as when it's rounded away from a solid. If neither will
  do, that figure stays a fine one, and the others are still rounded. One won't do if it would:
  - make a cut tight, or take the knife past a solid or the middle of a portion;
  - put the cut more than one round step from the picture's, or its end more than 2 mm from where
    the knife stops;
  - take a portion past the margin, or leave one further out that's past it with the box off;
  - leave less than a third of a portion, or a later cut with no figure.
- The page goes over the card until no figure that's still fine can be rounded by itself. Its search
  for figures that can only be rounded together is limited, so another choice might round more.
- With round figures, just the same cuts are tight, and a card with only a picture stays so. A point
  on a right or front edge that isn't at a round figure names that edge.
- A decoration **overhangs** if some of it lies beyond the cake's edge, and not if it just touches.
  A topping or a plaque counts by its outline, and piped lettering by a band along its curve, as deep
  as its letter size. The result names each one, and has no green tick, and each sheet of the guide
  says that something overhangs. That changes no cut, moves nothing and doesn't stop printing. A
  topping's outline is the circle of its size, and piping with no words never overhangs.
- Cuts are searched for only after a change to the cake, the portions, the way of cutting or a solid
  decoration, and not when something soft is added, changed or removed. Even then they stay, unless
  the change breaks them or the search finds better ones. So the same cake can get different cuts if
  it's reached another way, and its cuts are saved with it.
- While a plaque's words are being typed, or a solid is being resized, the cuts follow in a hurry.
  They're searched for properly once that's over. A click or a drag on the cake straight after typing
  goes as it does with Enter pressed first, so any change in the cuts belongs to the typing.
- A suggested move keeps off the 4 mm border, and goes no further onto lettering, cream or another
  solid. A change of color or of a name moves nothing.
- **A guest list** adds a promised topping for each name, and then arranges the cake. Names are
  trimmed, blank lines are skipped, and a repeated name is another guest. The whole list is refused
  if a name is over 40 letters, the cake would pass 60 decorations, or more guests would be promised
  that size of portion than the order has. A list that isn't added stays, until the page is reloaded.
- **Arranging** moves every promised topping that isn't pinned, and nothing else. Each ends at least
  4 mm from every cut and from the edge, and on no other decoration. If no solid had to stay put, no
  portion is marked and Rows has no slanting cut. Otherwise cuts may slant, with as few marked
  portions as it finds. Arranging again at once changes nothing.
- If no arrangement is found, nothing changes, and the page offers the largest smaller size that it
  found to work, if there is one. That shrinks just the unpinned guests' toppings that are larger.
  The offer lapses when the design or the list changes. A list, an arrangement or an accepted offer is
  one step of Undo. If the design, or a list that's being added, changes while the page is still
  working, the result is dropped and the page says so.
- **"No arrangement" means that the search found none.** It tries strips or wedges with the portions
  in different orders, and takes no account of where the unpinned toppings were. It keeps to exact
  sizes where it can, and uses some of the margin if a topping needs it. It keeps a little more than
  4 mm, so a topping that would fit with exactly that is offered a millimeter smaller. Any angle gets
  plain cuts too. Piping counts as a band as deep as its letter size, with round ends.
- Any solid decoration can be **pinned**. It can still be moved by hand, and stays pinned. Pins are
  saved, change no cut and never show on paper, and a duplicate isn't pinned. They're mentioned when a
  fault remains that no move mends, or no arrangement is found. A pinned decoration still keeps its
  place in proportion when the cake is resized, as far as the edge allows. A plaque's pin doesn't
  count while it's piped or lifted off.
- A message's line always runs left to right. In Hebrew or Arabic, that puts punctuation and Latin
  names at the wrong end.
- A mirrored guide is laid face down.
- On the taped sheets, each topping's caption can be read whole. It's centered under its topping,
  unless it would run off the paper or cover a cross or another caption. Then it goes to a free place
  close by, with a line back to its topping. Only a heap of toppings can push one further off, and if
  the paper has no free place left, it stays where it is.
- **The list under New keeps 20 cakes,** newest first. When one has to go, it's the lowest whose Order
  name also appears higher up. Only if there's none does the lowest of all go, and the page doesn't
  say so. Names match exactly, apart from spaces at their ends, and a blank name matches nothing. So
  old versions of a cake with no name can still push an order off the list.
- Every tab shows the same design, which outlasts a crash. Undo lasts only until the page is reloaded
  or another tab makes a change. A saved design that can't be read gives way to an example, and the
  page doesn't say so.
- A cake is from 10 to 80 cm each way, with up to 100 portions of each size and 60 decorations.

## What's proved, and what's only tested

The searches for cuts, moves, arrangements and figures aren't trusted. What they propose is **checked
on every call**, and so are the cuts in a file. The table says what `stet prove` proves of anything
that passes. These things are only tested, in every row:

- That a search finds an answer, or a good one.
- Where a line crosses a piece's edge, a piece's area, and which portion a point is on. A round cake
  is cut as a polygon of 360 sides, and a cut's ends are rounded to 0.1 mm.
- That the screens and printouts show the answers truly, and that saving keeps them as they are.
- That a change to something soft, or a click that moves nothing, leaves the cuts alone.
- That the page doesn't panic.

| | Proved | Only tested |
|-|-|-|
| Count | A plan has exactly the ordered numbers of small and of large portions, and none is under a third of its size. The portions are the pieces that its cuts leave, made one at a time. | That each piece's corners are in the right order. |
| Solids | No cut in a design's plan comes within 2 mm of a solid decoration. All but cream, piping and a lifted plaque are solid. A topping counts at its full size. A plaque counts as longer than its words, and 1.4 times as deep as its letter size. | That each is drawn at that size. |
| Sizes | The portions' areas add up to the cake's, apart from rounding each to 1 mm². A portion is marked just when its area is off by more than the margin, and its percentage is right to within one point. This is about the cuts in the picture, and not the card's figures. | Working out the intended sizes from the order. |
| The design that's shown | The plan that's kept with a design is for that design's cake, order and solids. That holds at each step of a drag, and for a design from an undo, a file or another tab. | That the page shows the two together, which is checked after each event of each page test. |
| Moves | Only solids are moved, each by just the listed amount, and never a pinned one. The moved design gets the very plan that was promised. If there was a plan before, the new one has fewer faults, counting marked portions and let-down guests together. Moves that were found for another cake are never made. | Telling who's let down, that no move is shown for a pinned decoration, and that moves keep off other decorations. Two limits are checked on every call: a move is at most 2.5 cm, and it ends at least 3 mm inside the edge. |
| Arranging | An arrangement changes only the cuts and the places of promised toppings that aren't pinned. Every guest has a portion of the promised size, and no two have the same one. Each placed topping is at least 4 mm from every cut and from the edge, and overlaps no other topping or cream. If no solid had to stay put, no portion is marked and Rows has no slanting cut. The arranged design gets the very plan that was checked, so the rows above hold for it. | Keeping off piping and plaques, and that arranging again changes nothing. That it's saved only over the design that it was made for, as one step of Undo. |
| Lists and offers | A list is refused just when it has no names or breaks one of its three limits. Otherwise the cake that goes to be arranged has a topping for each name, of the chosen kind, size and portion, and no other change. Shrinking changes just the sizes of the unpinned guests' toppings that are larger. | Reading the names from the lines, counting the guests who are already on the cake, the reasons for a refusal, and that an offer works and lapses. |
| The card | The figures are rounded, so their cuts aren't quite the picture's. Those cuts still give the ordered numbers of portions, with none under a third of its size. Each portion number stands for the same small or large portion as in the picture, with the same solids on it. Each cut keeps more than 2 mm from every solid, or else it's picked out as tight and keeps more than 1 mm. A portion gets a note just when it's past the margin, in the picture or by the figures. The note has a percentage just when the figures leave it past the margin, and that's right for their cuts to within one point. | Turning a figure into its cut, how near that is to the picture's, and that a cut isn't tight without need. The order of the steps, the notes' wording, and that no figure is printed finer than a ruler or clock has. |
| Round figures | All of the row above holds with round figures. The card has the same plan and unit as without them, and just the same cuts are tight. Rounding takes no portion past the margin and leaves none further out, so it adds no note on a portion's size and raises no percentage. The tight cuts and the sizes are checked on every call, and the card keeps its fine figures if that fails. | That any figure comes out round, that it's the nearest that will do, that none stays fine without need, that the box is remembered, and that it changes nothing else. |
| Overhangs | A topping or a plaque is picked out for a warning just when its outline doesn't fit within the cake's edge. | Piped lettering. |
| "Can't cut" | An order is turned down as empty, or for portions under 5 cm², just when that's so. Otherwise the page gives up only if the previous cuts won't do and the search has failed. The check accepts any cuts that give the right portions and that it finds clear of the solids. It finds a square cut clear if it has room to spare. | That a slanting cut with room to spare is found clear. |
| The list under New | A cake goes only from a full list, and one at a time. No Order name is lost from the list while another has two places on it. | Which one goes, the order of the rest, and that a cake is put there when it makes way. |
| The guide | Its sheets overlap, and reach past the cake on every side. The room that's set aside for each caption is all on the taped sheets. | That each topping gets a caption, whose letters keep to that room, beside it and clear of the others. That the sheets print at full size. Nothing has been tried on a real printer. |

The tests use four models that are apart from the planner and the card:

- One floods a 1 mm grid, to count the pieces of small cakes.
- One measures the piece at a point by what can be seen from there. It checks which piece has which
  size, mark, number and guest, for cakes of 10 to 80 cm with plaques, and for what the screens draw
  through drags, undos, files and other tabs. It checks arrangements too.
- One reads the card's words, in both units and with round figures or without, and cuts the cake as
  they say. It shares only the code for polygons and the cake's outline. Its ruler has nothing finer
  than millimeters or sixteenths. It checks the card's notes too.
- One goes round the edge of a decoration, to see how far it gets past the cake's.

Cakes like the brief's are drawn at random, with thirty portions and eight children's flowers. Each
has to get a plan, during a drag too, and a card with figures. Of a fixed thirty, 27 must have no
marked portion, and 28 no fault at all once the suggested moves are made. Of the figures for a fixed
24, 17 in 20 must come out round when that's asked for.

In Chromium on a desktop, arranging a cake like the brief's took about a second, and finding a size
to offer took one or two, or five with pins in the way. With 200 portions and 59 guests, either took
under ten. Rounding off the figures for 200 portions and 60 flowers took about a third of a second,
or a second with a margin of 1%.

    stet prove --thorough
    stet test --thorough --scripts

## The code

- site/src/rules/ has the design, the geometry and the proved checks. Start with plan.stet. The
  lemmas are in its proofs/, and the top proofs/ has the searches that `stet prove` has saved.
- site/src/search/ finds cuts, moves and the card's figures. Start with planner.stet. project.stet
  ties a design to its plan, and arranger.stet places the guests' toppings.
- site/src/studio.stet has the state and its history, and site/src/views/ has the screens.

It uses Stet's look, icons, tabs, menus, dialog, toasts, tooltips, shortcuts, file button, data table
and undo. It leaves out extra/zoomable, since there a drag pans the picture and here it has to move a
flower, and extra/panes, since the side panels hold forms that gain nothing from being resized.
