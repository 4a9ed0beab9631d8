# Learning a Blank Map

A map drill that works out whether you know a region by its shape or by its neighbors, and takes away whichever clue you lean on. It runs in the browser with no server, and keeps your maps and your progress there. It's written in Stet, whose pages are experimental, and has only been tried in Chromium.

    stet run --watch    # serves the page
    stet test           # checks the code and runs its tests, some of which need Chromium
    stet prove          # proves its claims
    stet release        # writes the site to site/dist

## Using it

- **Drill** starts at once on an invented continent. You meet regions a few at a time, and then click them, name them and drag them into place while the borders fade. Between questions, the map is shaded by mastery. Once a map has units, you choose one of them or the whole map.
- **Study** shows the names, each region's neighbors and lookalikes, and how well you know it. It's also where you make, change and delete units.
- **Maps** invents another continent, or takes your outlines. You can also download a map, revise a copy of it, start it over or delete it.
- **Trace** lets you click out your own regions, over a picture if you like. Clicks snap to the borders that are there, and follow them.

On the map, the arrow keys aim (finely with Shift), and Enter picks. Zoom with the buttons, a pinch, or Ctrl and the wheel.

Outlines can be a GeoJSON FeatureCollection, or lines like these, where y grows downward. A bar or a repeated name adds an island, and a ring inside another is a hole.

    Arden: 0,0 4,0 4,3 0,3
    Brevia: 4,0 7,1 4,3 | 8,0 9,0 9,1

An outline may cross itself, as a bow tie does, and then both halves are its land. Trace accepts one crossing, and refuses more. An outline that encloses nothing is left out.

A name is repeated if it differs only in case, or in the amount of space around its words. A region that's drawn wholly on another is cut out of it, along with any lakes inside it. An island that's also an island of a smaller region is the smaller one's. That island, or one that its provinces fill, is no part of the larger region's land, silhouette or shading, and makes no border. A pasted or traced region that has under 1% of its area left after that is left out, and the dialog or Trace says so. It stays in a tracing until you drill the map, which needs two other regions. A map that was saved with such a region keeps it.

A download has a first line that keeps it from being scaled again, and lists each region's seams after its rings. It ends with a line for each unit:

    Unit {"name":"The coast","members":["Arden","Brevia"]}

Up to 200 KB of typed outlines are kept until you change them or their own map has been saved, and every tab's box shows the latest. A box that holds something that can't be stored keeps that instead, since it's the only copy. If you type in a box that hasn't shown the latest, they're put above what you typed.

A tracing is kept until its map has been saved. A revised copy starts with no progress. Clear doesn't ask first, and can be undone until a reload.

## Units

A unit is a named part of a map, such as what's on Friday's test. Its regions are its members, and the others are outsiders.

- **Making one.** Click regions on and off, search for them, or paste a list with one name a line. The list adds to the members as you type, and a click overrules it. Its names are matched as typed answers are. Blank lines and repeats are skipped, and lines that match nothing are listed back. A unit needs two members, and a name that isn't blank or another unit's, ignoring case and extra spaces. Units may overlap. Renaming, changing or deleting one changes no progress.
- **Choosing one.** Each map remembers the last choice after a reload. Until then each tab keeps its own choice, as it keeps its own map. Changing the choice or its members ends any drill, and a new name doesn't. If the chosen unit is deleted, in any tab, you're back on the whole map.
- **A question that such a change interrupts stays open.** So if you look it up, before the change or after it, the next question about its region is practice, in whichever unit that comes. Meeting one of its neighbors in another unit isn't looking it up.
- **Progress.** A region has one score and one lean, whichever unit you earned them in. Only members are met, asked and reviewed, and half-learned outsiders don't hold them up. Drill's totals and scales count just the members, and once all are learned it offers more review or the whole map. Study always shows and counts the whole map, and gives each unit's count beside its name.
- **Outsiders** are named as neighbors, have their dots, and can be picked or typed, with the same verdicts. One that's next door or a lookalike starts a drill, in which its own questions are always practice, and it counts as a member for the view and the decoys. Its scores, lean and status never change.
- **The grey.** In Drill, outsiders are grey, both during questions and between them. During a question the members have one plain color, and so has an outsider that's in the drill. A member's land is never grey, so where it overlaps an outsider's, it's on top. Dots, names and their lines have a pale edge in a unit's questions, to be read on grey as on any land.
- **The grey never redraws an erased border.** Its edge would give back the shape that the question has taken away. So where a member's borders are erased, the grey fades out just short of it, in a soft round patch. A member that's over a tenth of the opening view across has several smaller patches, so that most of the grey stays, and those do show roughly how it lies. A decoy is treated as the answer is. A small outsider inside a patch looks plain for that question. Away from the patches, the grey comes right up to a drawn or faint border.
- **Decoys** are members, so there's none if every other member is next door. A neighborhood's third region is a member too, or there's none.
- **The view.** Wherever Drill would open on the whole map, it closes in on the members' silhouettes, with a margin, up to a zoom of 12. So a find or place question's view never depends on which member is asked. You can still zoom out. After a wrong pick of an outsider, the answer's view takes in all of that outsider's islands.
- **Names stay in view** while you drill a unit, however you zoom or pan, and keep clear of the zoom buttons. If a region's middle is outside the view, its name comes inside, with a line toward it. On the whole map, they stay by their regions. A finished unit names just those members that have room.
- **Keeping them.** Units are saved with their map and deleted with it. Start over keeps them, a download carries them, and a revised copy has none. When a download is reopened, a member that's missing or left out is dropped, with no allowance for typos. So is a unit that would then be refused, and the dialog says so.

## How it decides

The brief leaves these open.

- **Clues.** Each question gives one. *Shape* is the silhouette, with no names on the map. *Neighbors* is the names around the region, with its own borders erased. They take turns.
- **Leaning.** You lean on a clue for a region if you succeed with it and fail with the other. Picking a faraway lookalike is leaning on shape. Picking next door while the shape is on show is leaning on neighbors. After a failure with a clue, it takes two right answers running to succeed with it. So the clue that you lean on comes back after two right answers without it.
- **Fog** covers a region's silhouette, and the shallows around it, while you name it by its neighbors. A pin marks it then. While its shape is taken away, fog also covers it in a find question, and each of its decoys alike, with no pin. A find question's card then adds "It’s somewhere under the fog." Names and dots show above the fog, and picks count as they do without it. Other find questions have no fog, and it lifts once you answer.
- **Drills.** A pick next door starts a drill of that neighborhood, and a lookalike starts one of that pair. Its three rounds have borders that are drawn, faint and then erased. Only a first try in the last round counts. A reload ends a drill, but keeps your progress.
- **Learned** is a score of two for the name and three for the position. A right answer adds one, and a miss takes one away. A question doesn't count if, while it's open, you look at Study or at a tracing that has its region's name. That holds after a reload too. Study in another tab doesn't make this tab's open question practice until this one is reloaded, since a forgotten tab would stop every answer from counting.
- **Borders.** A map is rounded to a sheet that's 10,000 units wide, and measured there. Rounding can smear a corner, so outlines have to coincide for 12 units, or stay within 6 units of each other for 40, however many corners either has. A speck, which is under 48 units around, needs to coincide for only a quarter of its outline. Meeting at a corner or a tip isn't a border. So where outlines touch and then draw apart in a wedge, they're measured only as far as the last corner that's within 6 units. A third region that lies between two outlines parts them, though one under 3 units wide may not.
- **Three limits.** A strait of 6 units or less can't be told from a careless outline, so it's a border. On a map of the world, that's about 0.2°. A finely drawn wedge of under about 10° stays that close for long enough, so it's a border too. And outlines that merely overlap, by more than 6 units, aren't neighbors.
- **Seams.** Outlines that have an edge in common as they're pasted, with the same two corners, are neighbors however short it is. Both regions keep it as a seam, so they stay neighbors after a reload, in a download and in a revised copy. It doesn't count where another region is cut out of one of them. A download is rounded already, so it gains no new seams, and nor does a map that was saved before there were any, until its outlines are pasted again.
- **A border is in one place.** Its width plus its height has to come to that same 12 or 40, counting one piece and the others within 6 units of it, or within 40 if the outlines are only close. So neither two smeared corners nor both sides of a sharp tip add up to a border.
- **An exclave** inside another region makes them neighbors, however small it is, if it can be drawn. An island out in a lake is no exclave.
- **A silhouette** has a region's largest piece and the islands near it. Those are taken from the largest down, and each has to be within half the width or height, whichever is more, of the ones so far. It also has any piece that has a third or more of the region's land, however far away, and every piece that touches one that's in it. Pieces touch if they come within 6 units, and those that touch count as one toward the third. Any other island stays out, even one that's near a far piece, but still counts for a click. The loose piece, the lookalikes, the fog and a unit's view all go by the silhouette.
- **Lookalikes** share no border, and their silhouettes overlap well when they're centered, north up, at the same area. Thin shapes need 50%, and round ones up to 80%.
- **Picks.** A click or a drop on a region's land counts for that region, at any zoom, with borders drawn, faint or erased. Where outlines overlap, the region asked for wins. A pick just offshore counts for the nearest shore, whichever region was asked for. Open water costs nothing. A pick is rounded to the sheet's units, so a region that's under a unit thick is picked on its outline.
- **Dots.** In every find or place question, with borders drawn, faint or erased, every small region shows an unnamed dot at its middle. Small means that its largest island, less any lakes and enclaves, has less area than a square of 150 units a side. All dots look alike, have a radius of 50 units on the whole map, and keep their size on screen when zoomed. A name that's given as a clue still shows, above the dot.
- **Names on the drill's map** don't overlap each other, at any zoom. One that would cover another, a dot, the pin or the middle of another named region, or would run off the sheet, is moved to a free place nearby, and has a line to its region. If there are more than the sheet can hold, some run off it until you zoom in.
- **A pick on a dot** counts for that dot's region, or the nearest dot's if there are several. That holds over water, and over a large region's land even if it's the one asked for. But a small region's own land always counts for itself, and a drop on the dragged region's own land is always right.
- **Names** may have any case, accents and spacing, and one typo if they have five letters. Where only accents, spaces or punctuation tell two names apart, you have to type them. A name that isn't on the map costs nothing.

Coasts are never erased. A gap between two pasted outlines is drawn as a coast too. A small region that shares no border keeps a thin outline until some border is erased.

## The rules, and how they're checked

These gaps are shared by all of the rules:

- **The page is only tested.** The proofs are about what it works out. They don't cover what it draws, what it saves and reads back, or that it passes on just what you clicked or typed. Nor do they cover a step that panics.
- **Working out each region's land is only tested.** That's fitting outlines to the sheet, cutting one region out of another, finding a region's edges and its middle, and telling whether a point is inside it. The proofs take those results as given, and bug 4 in REVIEWS.md has a map where a middle is wrong.

**Regions are neighbors only when they share a stretch of border.**

- *Proved:*
  - Any two neighbors share a seam, or one has an island that fills a hole in the other, or they have a measured border.
  - A measured border is made of pieces whose ends are within 6 units of both outlines. Unless one region is a speck, some piece and those within 40 units of it spread over at least 12. So one smeared corner isn't a border.
  - Two regions are always each other's neighbors if they share a seam that's on both outlines, or a whole edge of 12 units or more.
  - They're also neighbors if an edge of each is found to coincide for 12 units, or to run together for 40 with no third region between.
- *Only tested:*
  - Finding seams and exclaves, and whether two different edges coincide or run together.
  - That a border made wholly of shorter pieces is found.
  - That two smeared corners close together aren't a border, and nor are outlines that have a third region between them.
  - That outlines which are only close have to stay so for all 40 units, and how much border a speck needs.

**A silhouette never leaves out land that's joined to it.**

- *Only tested:* All of it, against a slow model of the rule above.

**A click on any of a region's islands counts for it.**

- *Proved:*
  - A pick on any island counts for a region that has land there, and is right if that island belongs to the region asked for. The exception is a large region's land under a dot.
  - A drop on the dragged region's own land, or exactly in place, is right even under a dot.
  - Any other pick on a dot counts for the nearest dot, unless it's on a small region's land.
  - Away from land and dots, a pick counts for the nearest shore, whichever region was asked for. It counts for nothing just when no shore is within reach.
  - A region's land is just its islands. But if its middle isn't on one, as when it's very thin, that point and its outline may count too.
  - Study's picks follow the same rules for islands and shores.
- *Only tested:* Which point of a shore is nearest, how far the reach is, and how large the dots are.

**Every region, however small, can be learned.**

- *Proved:*
  - A pick on a small region's very middle is right whenever that region is asked for.
  - Every small region has a dot in every find or place question. There are no other dots.
  - Outside a drill, each new question starts as one that counts. Until its region is learned, it's for a score that still has room.
  - Whatever went before, two right names and three right positions make a region learned, if they count and there's no miss among them.
- *Only tested:* Which regions are small, and that the pointer can reach their middles. That every region gets its turn. That a pasted or traced region with next to no land is left out.

**A region is learned only once its name and its position have been recalled.**

- *Proved:*
  - A region's scores are exactly what the answers that count add up to. So it's learned only after two right names and three right positions, and a miss that counts leaves it unlearned.
  - Each answer is recorded once, as it was judged, and only for the region asked for.
  - Only naming a region raises its name's score, and only finding or placing it raises its position's.
  - Practice changes no score, and nor does meeting a region, moving on or leaving a drill.
  - The totals for Learned, Names and Positions count those scores.
  - The page has no other way to record an answer, and saves progress only when you answer or move on.
- *Only tested:* That looking a question up makes it practice, and that other questions still count. That no two regions of a map have one name.

**The clue that you lean on is removed.**

- *Proved:*
  - Your lean follows from the answers that count, exactly as "Leaning" above says. Right answers alone never give you one, and two right answers without the clue end it.
  - No open question gives the clue that you lean on for its region.
  - A shape question puts no names on the map.
  - A neighbors question names every neighbor of the answer, and otherwise only the decoys' neighbors. It never names the answer or a decoy, and never has a loose piece.
  - It erases the borders of the answer and the decoys, and leaves the others drawn, faint or erased as they would have been. Coasts aren't borders, so they stay.
  - If you're to find a region by its neighbors, there's a decoy, unless every other region that you're drilling is next door.
  - While a region's shape is taken away, each question about it puts just that region and its decoys under fog. Otherwise there's fog only on a region that you're to name by its neighbors.
- *Only tested:* That the fog hides the whole silhouette, and that the pin is on its region.

**The names on the drill's map can be read.**

- *Proved:* No two names are given places that overlap, and a name gets a line just when it has been moved.
- *Only tested:* That each name fits its place at any zoom, and that its line comes from its own region. That names keep off the dots and stay on the sheet.

**A click next door is told from a lookalike, and drilled.**

- *Proved:*
  - An answer is "next door" exactly when it picks a neighbor. It's "a lookalike" exactly when it picks any other wrong region that resembles the right one.
  - Either starts a drill that has both regions in it, unless you're in one already.
  - A drill's three rounds are drawn, faint and erased. Each lasts until all of its regions have been answered rightly.
  - Only a first try in the third round counts, and never for an outsider.
- *Only tested:* Which shapes resemble each other, and the choice of a neighborhood's third region.

**Drilling a unit never changes an outsider's scores, lean or status.**

- *Proved:*
  - No answer or other step changes an outsider's scores or lean, or marks it as met.
  - Only members are met. An outsider is asked only in a drill, and always as practice.
  - A drill has no outsider but those of the mistake that started it. Every decoy is a member or is in the drill.
  - The totals count each member once, and no outsider.
- *Only tested:* That the members are those of the unit that you chose, including after you change it.

**A member's land is never grey, and the grey changes no pick, verdict, score or opening view.**

- *Proved:* No member is ever chosen to be grey. Every outsider is, except in the questions of a drill that it's in. Nothing but the drawing of Drill's map uses that choice.
- *Only tested:* That members are drawn on top of the grey. That the patches where the grey fades out cover every erased border between grey and plain land, unless fog does. That a pick on grey land is judged like any other.
- *Only looked at:* The colors on the screen, in both looks, and how easily the marks on them are read.

**The view that a find or place question opens on never depends on which member is asked.**

- *Proved:* Any two find or place questions get the very same opening view, if they have the same map, the same members and the same regions in a drill.
- *Only tested:* That the view closes in, and shows every member's silhouette. That an answer's view shows an outsider that you picked. That names come inside the view, and keep clear of the buttons.

**Every unit can be finished, and is finished only when all its members are learned.**

- *Proved:* A unit, or the whole map, opens as finished just when all its regions are learned. Otherwise it finishes as you move on from the answer that makes the last one learned, and no sooner.
- *Only tested:* That every member gets its turn, whatever you did before and however the outsiders stand.

**A unit has two members and a name of its own.**

- *Proved:* Saving a unit is refused just when its name is blank or another unit's, or it has fewer than two members. Saving or deleting one changes no other. Clicking a region on or off changes no other member.
- *Only tested:* Which names count as the same. Matching a list, downloads, and remembering the choice. That a looked-up question stays practice when you change what you drill.

**Nothing that you do in one tab loses typed outlines that it didn't show you.**

- *Proved:* When you change the box, stored outlines that it hasn't shown are left as they are, or begin what's stored in their place. What you typed stays in the box. A box takes up another tab's outlines just when its own were stored.
- *Only tested:* That the dialog goes by those rules and hears other tabs, and that it clears the box only once the box's own map is saved. A browser has no lock on its storage, so two tabs that write within a few milliseconds can still clash.

**Deleting a map or a unit, or starting over, needs a yes.**

- *Proved:* Each of those steps runs only after a yes.
- *Only tested:* That it removes just what you were asked about.

Everything else is only tested: the shading, the scales, typed names, pasting, tracing and inventing. Tracing over a picture has only been looked at. A few limits are checked at run time, as when saved data is read: a point is on the sheet, a ring has three corners, a region has an island, and a score is within its goal.

## The code

In site/src, map/ has the geometry, learn/ has the student's model and the questions, units/ has a map's units and the choosing of their members, and invent/, paste/ and trace/ are the three sources of maps. None of those has a var or a view. state/ holds and saves what the page knows, and views/ draws it.

The page uses Stet's look, zoomable, data_table, undo, uploads, icons, tabs, dialog, menus and toasts, and combobox for a unit's members. It leaves out these:

- combobox for answers, since suggesting names would turn recall into recognition.
- tooltips, which on the map would give answers away.
- shortcuts, since the only keys belong to the map while it has the focus.
- panes, since the map has fixed proportions and already takes the room that there is.
