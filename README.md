# Learning a Blank Map

A map drill that works out whether you know a region by its shape or by its neighbors, and takes away whichever clue you lean on. It runs in the browser with no server, and keeps your maps and your progress there. It's written in Stet, whose pages are experimental, and has only been tried in Chromium.

    stet run --watch    # serves the page
    stet test           # checks the code and runs its tests, some of which need Chromium
    stet prove          # proves its claims
    stet release        # writes the site to site/dist

## Using it

- **Drill** starts at once on an invented continent. You meet regions a few at a time, and then click them, name them and drag them into place while the borders fade. Between questions, the map is shaded by mastery.
- **Study** shows the names, each region's neighbors and lookalikes, and how well you know it.
- **Maps** invents another continent, or takes your outlines. You can also download a map, revise a copy of it, start it over or delete it.
- **Trace** lets you click out your own regions, over a picture if you like. Clicks snap to the borders that are there, and follow them.

On the map, the arrow keys aim (finely with Shift), and Enter picks. Zoom with the buttons, a pinch, or Ctrl and the wheel.

Outlines can be a GeoJSON FeatureCollection, or lines like these, where y grows downward. A bar or a repeated name adds an island, and a ring inside another is a hole.

    Arden: 0,0 4,0 4,3 0,3
    Brevia: 4,0 7,1 4,3 | 8,0 9,0 9,1

## How it decides

The brief leaves these open.

- **Clues.** Each question gives one. *Shape* is the silhouette, with no names on the map. *Neighbors* is the names around the region, with its own borders erased. They take turns.
- **Leaning.** You lean on a clue for a region if you succeed with it and fail with the other. Picking a faraway lookalike is leaning on shape. Picking next door while the shape is on show is leaning on neighbors. The clue comes back after two right answers without it.
- **Drills.** A pick next door starts a drill of that neighborhood, and a lookalike starts one of that pair. Its three rounds have borders that are drawn, faint and then erased. Only a first try in the last round counts. A reload ends a drill, but keeps your progress.
- **Learned** is a score of two for the name and three for the position. A right answer adds one, and a miss takes one away. A question doesn't count if you look at Study while it's open.
- **Borders.** A map is rounded to a sheet that's 10,000 units wide. Rounding can smear a corner, so outlines have to coincide for 12 units (less for a speck of a region), or stay within 6 units of each other for 40. The contact also has to spread that far in one place, as its width plus its height, so neither two smeared corners nor the two sides of a sharp tip add up to a border. So a strait that's narrower than that is a border, and outlines that merely overlap aren't neighbors.
- **Lookalikes** share no border, and overlap well when they're centered, north up, at the same area. Thin shapes need 50%, and round ones up to 80%.
- **Picks.** A click or a drop on a region's land counts for that region, at any zoom, with borders drawn, faint or erased. Where outlines overlap, the region asked for wins. A pick just offshore counts for the nearest shore, whichever region was asked for. Open water costs nothing. A pick is rounded to the sheet's units, so a region that's under a unit thick is picked on its outline. While there are no dots, you have to zoom in to hit a speck.
- **Dots.** In a find or place question with any border erased, every small region shows an unnamed dot at its middle. Small means that its largest island, less any lakes and enclaves, has less area than a square of 150 units a side. All dots look alike, have a radius of 50 units on the whole map, and keep their size on screen when zoomed. A name that's given as a clue still shows, above the dot.
- **A pick on a dot** counts for that dot's region, or the nearest dot's if there are several. That holds over water, and over a large region's land even if it's the one asked for. But a small region's own land always counts for itself.
- **Names** may have any case, accents and spacing, and one typo if they have five letters. A name that isn't on the map costs nothing.

Coasts are never erased, so when you find a coastal region or an island by its neighbors, its coast still shows. Fog covers it when you name one. A gap between two pasted outlines is drawn as a coast too. A small region that shares no border keeps a thin outline until its dot appears.

## The rules, and how they're checked

| Rule | Proved | Only tested |
|-|-|-|
| Regions are neighbors only when they share a stretch of border. | For any two neighbors, there are two different points that both lie on one edge of each, to within the 6 units. | That a stretch is long enough, so that a corner doesn't pass for one. That every real border is found. Fitting outlines to the sheet, and cutting out enclaves. |
| A click on any of a region's islands counts for it. | Unless it's a large region's land under a dot, a point on any island picks a region that has land there, and a point on any island of the region asked for picks that region and is judged right. A region that's too thin to hold its own middle takes that and its outline as land. Away from land and dots, a pick doesn't depend on which region was asked for. In Study, a point on any island picks a region that has land there. | Whether a point is inside an island or on an outline, and which point is under the pointer. That a pick offshore goes to the nearest shore, and one on a dot to the nearest dot. |
| Every region, however small, can be learned. | In any question about a small region, a pick on its very middle is right. Either every small region has a dot or none does, and no large one has. | Which regions are small, where their middles are, when dots show, and that they're drawn where they count. That the pointer can reach that middle. |
| A region is learned only once its name and its position have been recalled. | Whatever answers are recorded on a new region, it's learned only after two right names and three right positions. A miss never raises its mastery, and leaves it unlearned. Being shown a region, or answering about another, changes nothing. | That the page records the right answer on the right region, and none for practice. That a student can finish. |
| The clue that you lean on is removed. | No open question has the clue that you lean on for its region. A shape question has no names for the map, and a neighbors question erases all of the region's borders. The answer is never among those names. | Working out a lean from a run of answers, and that the page draws just what the question allows. |
| A click next door is told from a lookalike. | An answer is "next door" exactly when it picks a neighbor. A lookalike always sets a lean on shape. Either verdict gives a drill that has both regions in it. | Likeness, and how the page runs a drill. |

It's also proved that the page's steps to delete a map or to forget its progress run only after a yes. Everything else is only tested: the shading and the totals, typed names, pasting, tracing, inventing, saving and using two tabs. Tracing over a picture has only been looked at. The proofs say nothing of a call that panics.

## The code

In site/src, map/ has the geometry, learn/ has the student's model and the questions, and invent/, paste/ and trace/ are the three sources of maps. None of those has a var or a view. state/ holds and saves what the page knows, and views/ draws it.

The page uses Stet's look, zoomable, data_table, undo, uploads, icons, tabs, dialog, menus and toasts. It leaves out these:

- combobox, since suggesting names would turn recall into recognition.
- tooltips, which on the map would give answers away.
- shortcuts, since the only keys belong to the map while it has the focus.
- panes, since the map has fixed proportions and already takes the room that there is.
