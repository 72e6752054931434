# Cake Cutting Planner

A web page that plans the top of a cake together with its knife cuts, so that the portions come out
fair and the roses stay whole. It has no server, and keeps your design in the browser. It's written
in Stet, whose pages are experimental, and it has only been tried in Chromium.

    stet run --watch    # serves it at http://127.0.0.1:8080 (needs Node 22.15 or later)
    stet release        # writes the site to site/dist

## Using it

1. Choose a round or rectangular cake, the numbers of small and large portions, and a margin.
2. Add flowers and a message, and drag them into place. The cuts slide and lean out of their way as
   you go. Click a flower to promise it to a guest, and the cuts try to give it a portion of its own.
3. If a portion is marked or a guest is let down, the page looks for moves of up to 2.5 cm that
   would help. It shows them on the cake, and makes them at a click.
4. Print the **decorating guide**, which is full size across sheets of A4 or Letter, and the
   **cutting card** for the box, which has measured steps and says whose portion is whose.

**New** has examples, and a design can be downloaded and opened again. **Help** lists the keys.

## Its rules

1. The cuts give exactly the ordered number of portions, or the page says that they cannot.
2. No suggested cut passes through a solid decoration.
3. Any portion that strays from its intended size by more than the chosen margin is marked.

The brief leaves the rest open, so it was decided like this:

- A portion's size is the area of its top. The whole cake is served, and a large portion is 1¼, 1½
  or 2 times a small one. A portion that's right on the margin isn't marked.
- Flowers, strawberries, hearts, stars and a plaque that stays are solid, and the knife keeps more
  than 2 mm from them. It goes through cream and piping, and under a plaque that's lifted off.
- Less than a third of the intended size doesn't count as a portion, and an order whose portions
  would be under 5 cm² is turned down.
- **"Can't cut" means that the search found no way,** and not that none exists. It tries a limited
  number of lines, each of which cuts one piece in two from edge to edge. For the same reason, a plan
  or a set of moves may not be the best there is.
- Cuts stay where they are until a change breaks them or the search finds better ones. So the same
  cake can get different cuts if it's reached another way, and its cuts are saved with it.
- A cake is from 10 to 80 cm each way, with up to 100 portions of each size and 60 decorations.

## What's proved, and what's only tested

The search isn't trusted. It proposes a layout, and the page draws only a `Plan`, which comes from a
check that's run on every layout, including one from a file. `stet prove` proves that this check
lets through nothing that breaks the rules:

- A plan lists exactly the ordered numbers of small and of large portions, has one cut fewer than
  that, and has no portion under a third of its size. That the cuts really leave those pieces is only
  tested, against a separate model that floods a 1 mm grid.
- No point of any cut in a plan is within 2 mm of a solid decoration's outline, and the planner is
  given every solid decoration in the design. Which kinds are solid, a plaque's size, and that each
  is drawn at its size are only tested.
- A portion is marked if its area is off by more than the margin, and not otherwise, and the
  percentage is within one point of that. Measuring the areas, and the shares that make up the
  intended size, are only tested.
- Suggested moves come with a plan for the moved decorations that keeps those rules. If there was a
  plan before, it has fewer marked portions and let-down guests in all. That too is checked each
  time, as is the 2.5 cm limit. Finding the moves, and making them on the design, are only tested.
- The guide's sheets overlap and reach past the cake on every side. That they print at full size is
  only tested.

A check that refused everything would satisfy those claims, so it's tests that show that plans are
found. They also cover the card's measurements, guests' portions, dragging, undo, saving, files and
what each screen shows. Nothing has been tried on a real printer.

    stet prove --thorough
    stet test --thorough --scripts

## The code

- site/src/rules/ has the design, the geometry and the proved checks. Start with plan.stet.
- site/src/search/ finds cuts and moves. Start with planner.stet.
- site/src/studio.stet has the state and its history, and site/src/views/ has the screens.

It uses Stet's look, icons, tabs, menus, dialog, toasts, tooltips, shortcuts, file button, data table
and undo. It leaves out extra/zoomable, since there a drag pans the picture and here it has to move a
flower, and extra/panes, since the side panels hold forms that gain nothing from being resized.
