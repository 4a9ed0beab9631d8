# Learning a Blank Map

This page helps you learn the regions of a map by heart, such as the countries on Friday's geography test. It asks you to find them, to name them and to drag them into place. From your mistakes, it works out whether you know a region only by its shape or only by its neighbors, and then it takes that clue away.

It runs in your browser with no server, and keeps your maps and your progress there. It's written in Stet.

## Drill a map of your own

Run this in the project's folder, and open http://127.0.0.1:8080.

    stet run --watch

The page starts on an invented continent, which you can drill at once. To give it a map of your own instead:

1. Click **Maps**, and then **Paste outlines**.
2. Paste these lines into the box. Each has a region's name, and then its corners as x,y.

       Arden: 0,0 10,0 10,10 0,10
       Brevia: 10,0 40,0 40,10 10,10
       Corin: 60,0 70,0 70,10 60,10

   The page says "Found 3 regions." Arden is the square on the left, Brevia is the long region beside it, and Corin is the square island on the right.
3. Click **Add this map**. You see "Meet Arden" and "It borders Brevia." Click **Got it**, and when you see "Meet Brevia", click it again.
4. The names vanish, and you're shown a square, with "Find Arden" or "Place Arden". Make a mistake on purpose, and click the island on the right.
5. The page says "A lookalike", and then "You seem to know Arden by its shape, so that clue goes away for now."
6. Click **Drill this pair**. You're asked to "Find Corin", so click the island again.
7. Now you're asked to "Find Arden", with "Taken away: shape". Both squares are under fog, so you have to go by Brevia's name. Click the middle of the fog to the left of Brevia, and the page says "Yes, Arden".

If you keep answering rightly, the map's shading deepens, until the page says "You know it by heart".

## What's proved, in short

Stet proves some rules for every map and every run of answers. A region is learned only once you've recalled both its name and its position. No question gives you a clue that has been taken away. A wrong answer is called "next door" just when it's a neighbor of the right one.

Reading outlines, working out each region's land, much of finding its borders, deciding which shapes look alike, matching typed names, and all that the page draws and saves are only tested. [How each rule is checked](#how-each-rule-is-checked) has the full account, and [Limits](#limits) says where the page falls short.

## The rules

### The four screens

- **Drill** asks the questions. Between them, it shades each region by how well you know it.
- **Study** shows the names, which regions border or look like each one, and how well you know it.
- **Maps** invents another continent, or takes your outlines. You can also download a map, revise a copy of it, start it over or delete it. Starting over and deleting ask you first.
- **Trace** lets you click out your own regions, over a picture if you like. Clicks snap to the borders that are there, and follow them.

On any map, the arrow keys aim (finely with Shift), and Enter picks. You zoom with the buttons, a pinch, or Ctrl and the wheel.

### Outlines and land

You can paste a GeoJSON FeatureCollection, or lines like these, in which y grows downward.

    Arden: 0,0 4,0 4,3 0,3
    Brevia: 4,0 7,1 4,3 | 8,0 9,0 9,1

- **Islands.** Each piece of a region is called an island, even its mainland. A bar or a repeated name adds one. A name is repeated if it differs only in case, or in the amount of space around its words. If one of a region's outlines is inside another, it's a hole, such as a lake.
- **The sheet.** Every map is fitted to a sheet that's 10,000 *sheet units* wide, rounded to whole ones, and measured there.
- **Crossed and flat outlines.** An outline may cross itself, as a bow tie does, and then both halves are its land. Trace accepts one crossing, and refuses more. An outline that encloses nothing is left out.
- **Cutting out.** A region that's drawn wholly on another, as a province is on its country, is cut out of it, along with any lakes inside it. An island that's also an island of a smaller region is the smaller one's. That island, or one that its provinces fill, is no part of the larger region's land, shape or shading, and makes no border.
- **Covered regions.** A pasted or traced region that has under 1% of its area left after that is left out, and the dialog or Trace says so. It stays in a tracing until you drill the map, which needs two other regions. A map that was saved with such a region keeps it.

### Borders and neighbors

Two regions are *neighbors*, or *next door* to each other, only when they share a stretch of border. Any other part of an outline is a *coast*, even where there's just a gap between two pasted outlines.

- **A border has to be long enough.** Rounding can smear a corner into a short line. So outlines have to coincide for 12 sheet units, or stay within 6 of each other for 40, however many corners either has. A *speck*, which is a region that's under 48 sheet units around, needs to coincide for only a quarter of its outline.
- **A border is in one place.** Its width plus its height has to come to that same 12 or 40, counting one piece and the others within 6 sheet units of it, or within 40 if the outlines are only close. So neither two smeared corners nor both sides of a sharp tip add up to a border.
- **Meeting at a corner or a tip isn't a border.** So where outlines touch and then draw apart in a wedge, they're measured only as far as the last corner that's within 6 sheet units.
- **A third region** that lies between two outlines parts them.
- **A seam** is an edge that two outlines have in common as they're pasted, with the same two corners. It makes them neighbors however short it is. Both regions keep it, so they stay neighbors after a reload, in a download and in a revised copy. It doesn't count where another region is cut out of one of them. A download is rounded already, so it gains no new seams, and nor does a map that was saved before there were any, until its outlines are pasted again.
- **An exclave** is an island of one region that's inside another's land. It makes them neighbors, however small it is, if it can be drawn. An island out in a lake is no exclave.

### Silhouettes and lookalikes

A region's *silhouette* is its shape, as the page shows it and compares it.

- It has the region's largest island and those near it. They're taken from the largest down, and each has to be within half the width or height, whichever is more, of the ones so far.
- It also has any island that has a third or more of the region's land, however far away, and every island that touches one that's in it. Islands touch if they come within 6 sheet units, and those that touch count as one toward the third.
- Any other island stays out, even one that's near a large, far one.

Two regions are *lookalikes* if they share no border, and their silhouettes overlap well when they're centered, north up, at the same area. Thin shapes need 50%, and round ones up to 80%.

### Questions

You *meet* regions a few at a time, which shows you each one with its name and its neighbors. Then there are three kinds of question. To *find* a region, you click it. To *place* it, you drag its silhouette onto the map. To *name* it, you type its name.

- **Clues.** Each question gives one of two, and they take turns. *Shape* is the silhouette, with no names on the map. *Neighbors* is the names around the region, with its own borders erased.
- **Decoys.** When you're to find a region by its neighbors, one or two regions that aren't next door are treated just as it is. These *decoys* keep the one blank patch from being the answer.
- **Fading.** As you learn where a region is, the borders in its questions go from *drawn* to *faint* to *erased*. Coasts are never erased.
- **Dots.** A region is *small* if its largest island, less any lakes and regions inside it, has less area than a square of 150 sheet units a side. In every find or place question, every small region shows an unnamed *dot* at its middle. All dots look alike, have a radius of 50 sheet units on the whole map, and keep their size on screen when zoomed. A name that's given as a clue still shows, above the dot. A small region that shares no border keeps a thin outline until some border is erased.
- **Picks.** A click or a drop is a *pick*. One on a region's land counts for that region, on any of its islands, at any zoom, and however the borders have faded. Where outlines overlap, the region asked for wins. A pick just offshore counts for the nearest shore, whichever region was asked for. Open water costs nothing. A pick is rounded to sheet units, so a region that's under one of them thick is picked on its outline.
- **A pick on a dot** counts for that dot's region, or the nearest dot's if there are several. That holds over water, and over a large region's land even if it's the one asked for. But a small region's own land always counts for itself, and a drop on the dragged region's own land is always right.
- **Typed names** may have any case, accents and spacing, and one typo if they have five letters. Where only accents, spaces or punctuation tell two names apart, you have to type them. A name that isn't on the map costs nothing.

### Scores and practice

Each region has a score for its name, which naming it raises, and one for its position, which finding or placing it raises. A right answer adds one, and a miss takes one away. The region is *learned* at two for the name and three for the position. A question that's *practice* doesn't count, so it changes no score.

You *look up* a question if, while it's open, you look at Study or at a tracing that has its region's name. That makes it practice, even after a reload, apart from the cases under [Limits](#limits). Study in another tab doesn't make this tab's open question practice until this one is reloaded, since a forgotten tab would stop every answer from counting.

### Leaning, fog and drills

- **Leaning.** You *lean* on a clue for a region if you succeed with it and fail with the other. Picking a lookalike is leaning on shape. Picking next door while the shape is on show is leaning on neighbors. The scales in Drill and Study count your leans each way.
- **The clue that you lean on is taken away** for that region. After a failure with a clue, it takes two right answers running to succeed with it. So the clue comes back after two right answers without it.
- **Fog** covers a region's silhouette, and the shallow water that's drawn around it, while you name it by its neighbors. A *pin* marks it then. While its shape is taken away, fog also covers it in a find question, and each of its decoys alike, with no pin. That question then adds "It’s somewhere under the fog." Other find questions have no fog. Names and dots show above the fog, picks count as they do without it, and it lifts once you answer.
- **Names on Drill's map** don't overlap each other, at any zoom. One that would cover another, a dot, the pin or the middle of another named region, or would run off the sheet, is moved to a free place nearby, and has a line to its region.
- **A drill** is three rounds of questions on the regions that you mixed up, with borders that are drawn, faint and then erased. A pick next door starts a drill of that *neighborhood*, which is those two and a third region beside them. A lookalike starts one of that *pair*. Only a first try in the last round counts. **Leave** ends a drill, and so does a reload, which keeps your progress.

### Units

A *unit* is a named part of a map that you can drill by itself. Its regions are its *members*, and the others are *outsiders*. You make, change and delete units in Study. Once a map has some, you choose one of them or the whole map in Drill.

- **Making one.** Click regions on and off, search for them, or paste a list with one name a line. The list adds to the members as you type, and a click overrules it. Its names are matched as typed answers are. Blank lines and repeats are skipped, and lines that match nothing are listed back. A unit needs two members, and a name that isn't blank or another unit's, ignoring case and extra spaces. Units may overlap. Renaming, changing or deleting one changes no progress, and deleting asks you first.
- **Choosing one.** Each map remembers the last choice after a reload. Until then each tab keeps its own choice, as it keeps its own map. Changing the choice or its members ends any drill, and a new name doesn't. If the chosen unit is deleted, in any tab, you're back on the whole map.
- **A question that such a change interrupts stays open.** So if you look it up, before the change or after it, the next question about its region is practice, in whichever unit that comes. Meeting one of its neighbors in another unit isn't looking it up.
- **Progress.** A region has the same scores and lean, whichever unit you earned them in. Only members are met, asked and reviewed, and half-learned outsiders don't hold them up. Drill's totals and scales count just the members, and once all are learned it offers more review or the whole map. Study always shows and counts the whole map, and gives each unit's count beside its name.
- **Outsiders** are named as neighbors, have their dots, and can be picked or typed, with the same verdicts. One that's next door or a lookalike starts a drill, in which its own questions are always practice, and it counts as a member for the view and the decoys. Its scores and lean never change, and nor does whether you've met it.
- **Decoys** are members, so there's none if every other member is next door. A neighborhood's third region is a member too, or there's none.
- **The view.** Wherever Drill would open on the whole map, it closes in on the members' silhouettes, with a margin, up to a zoom of 12. So a find or place question's view never depends on which member is asked. You can still zoom out. After a wrong pick of an outsider, the answer's view takes in all of that outsider's islands.
- **Names stay in view** while you drill a unit, however you zoom or pan, and keep clear of the zoom buttons. If a region's middle is outside the view, its name comes inside, with a line toward it. On the whole map, they stay by their regions. A finished unit names just those members that have room.
- **The grey.** In Drill, outsiders are grey, both during questions and between them. During a question the members have one plain color, and so has an outsider that's in the drill. A member's land is never grey, so where it overlaps an outsider's, it's on top. Dots, names and their lines have a pale edge in a unit's questions, to be read on grey as on any land.
- **The grey never redraws an erased border.** Its edge would give back the shape that the question has taken away. So where a member's borders are erased, the grey fades out just short of it, in a soft round patch. A member that's over a tenth of the opening view across has several smaller patches, so that most of the grey stays, and those do show roughly how it lies. A decoy is treated as the answer is. A small outsider inside a patch looks plain for that question. Away from the patches, the grey comes right up to a drawn or faint border.

### What's kept

- **Units** are saved with their map and deleted with it. Start over keeps them.
- **A revised copy** opens in Trace, and starts with no progress and no units.
- **A tracing** is kept until its map has been saved. **Clear** doesn't ask first, and can be undone until a reload.
- **Typed outlines,** up to 200 KB, are kept until you change them or their own map has been saved, and every tab's box shows the latest. A box that holds something that can't be stored keeps that instead, since it's the only copy. If you type in a box that hasn't shown the latest, they're put above what you typed.
- **A download** has a first line that keeps it from being scaled again, and lists each region's seams after its outlines. It ends with a line for each unit, like the one below. When it's reopened, a member that's missing or left out is dropped, with no allowance for typos. So is a unit that would then be refused, and the dialog says so.

      Unit {"name":"The coast","members":["Arden","Brevia"]}

## Limits

- Stet's pages are experimental, and this one has only been tried in Chromium.
- GeoJSON's names are guessed, and different places with one name are merged.
- A download that's cut short can open with no warning.
- A map of over 10,000 corners can't be revised.
- If provinces leave a country a thin strip, or overlap each other widely, its name, its dot or the silhouette that you drag can be off its land. A large country may then get a dot.
- A strait of 6 sheet units or less can't be told from a careless outline, so it's a border. On a map of the world, that's about 0.2°.
- A finely drawn wedge of under about 10° stays that close for long enough, so it's a border too.
- Outlines that merely overlap, by more than 6 sheet units, aren't neighbors.
- A third region that's under 3 sheet units wide may not part the outlines on either side of it.
- A looked-up answer can still count if you looked while another map was open, or clicked Leave afterward. So can a review of a finished map or unit, if you reload and click Keep reviewing again.
- A unit's list forgives a typo silently, so Iceland can add Ireland.
- The fog around two distant halves hides much of the map, and the zoom buttons can cover land.
- If there are more names than the sheet can hold, some run off it until you zoom in.
- A browser has no lock on its storage, so two tabs that store typed outlines within a few milliseconds can still clash.

## How each rule is checked

These gaps are shared by all of the rules:

- **The page is only tested.** The proofs are about what it works out. They don't cover what it draws, what it saves and reads back, or that it passes on just what you clicked or typed. Nor do they cover a step that panics.
- **Working out each region's land is only tested.** That's fitting outlines to the sheet, cutting one region out of another, finding a region's edges and its middle, and telling whether a point is inside it. The proofs take those results as given.

**Regions are neighbors only when they share a stretch of border.**

- *Proved:*
  - Any two neighbors share a seam, or one has an island that fills a hole in the other, or they have a measured border.
  - A measured border is made of pieces whose ends are within 6 sheet units of both outlines. Unless one region is a speck, some piece and those within 40 of it spread over at least 12. So one smeared corner isn't a border.
  - Two regions are always each other's neighbors if they share a seam that's on both outlines, or a whole edge of 12 sheet units or more.
  - They're also neighbors if an edge of each is found to coincide for 12 sheet units, or to run together for 40 with no third region between.
- *Only tested:*
  - Finding seams and exclaves, and whether two different edges coincide or run together.
  - That a border made wholly of shorter pieces is found.
  - That two smeared corners close together aren't a border, and nor are outlines that have a third region between them.
  - That outlines which are only close have to stay so for all 40 sheet units, and how much border a speck needs.

**A silhouette never leaves out land that's joined to it.**

- *Only tested:* All of it, against a slow model of the rule above.

**A click on any of a region's islands counts for it.**

- *Proved:*
  - A pick on any island counts for a region that has land there, and is right if that island belongs to the region asked for. The exception is a large region's land under a dot.
  - A drop on the dragged region's own land, or exactly in place, is right even under a dot.
  - Any other pick on a dot counts for the nearest dot, unless it's on a small region's land.
  - Away from land and dots, a pick counts for the nearest shore, whichever region was asked for. It counts for nothing just when no shore is within reach.
  - A region's land is just its islands. But if its middle isn't on one, as when it's very thin, that point and its outline may count too.
  - Study's picks follow the same rules for islands and shores.
- *Only tested:* Which point of a shore is nearest, how far the reach is, and how large the dots are.

**Every region, however small, can be learned.**

- *Proved:*
  - A pick on a small region's very middle is right whenever that region is asked for.
  - Every small region has a dot in every find or place question. There are no other dots.
  - Outside a drill, each new question starts as one that counts. Until its region is learned, it's for a score that still has room.
  - Whatever went before, two right names and three right positions make a region learned, if they count and there's no miss among them.
- *Only tested:* Which regions are small, and that the pointer can reach their middles. That every region gets its turn. That a pasted or traced region with next to no land is left out.

**A region is learned only once its name and its position have been recalled.**

- *Proved:*
  - A region's scores are exactly what the answers that count add up to. So it's learned only after two right names and three right positions, and a miss that counts leaves it unlearned.
  - Each answer is recorded once, as it was judged, and only for the region asked for.
  - Only naming a region raises its name's score, and only finding or placing it raises its position's.
  - Practice changes no score, and nor does meeting a region, moving on or leaving a drill.
  - The totals for Learned, Names and Positions count those scores.
  - The page has no other way to record an answer, and saves progress only when you answer or move on.
  - Seeing the name of an open question's region calls for practice. An interrupted question that you've looked up stays looked up until you answer about its region or meet it.
- *Only tested:* That the page notices each look and then makes the question practice, and that other questions still count. That no two regions of a map have one name.

**The clue that you lean on is removed.**

- *Proved:*
  - Your lean follows from the answers that count, exactly as "Leaning" above says. Right answers alone never give you one, and two right answers without the clue end it.
  - No open question gives the clue that you lean on for its region.
  - A shape question puts no names on the map.
  - A neighbors question names every neighbor of the answer, and otherwise only the decoys' neighbors. It never names the answer or a decoy, and never has a silhouette to drag.
  - It erases the borders of the answer and the decoys, and leaves the others drawn, faint or erased as they would have been. Coasts aren't borders, so they stay.
  - If you're to find a region by its neighbors, there's a decoy, unless every other region that you're drilling is next door.
  - While a region's shape is taken away, each question about it puts just that region and its decoys under fog. Otherwise there's fog only on a region that you're to name by its neighbors.
- *Only tested:* That the fog hides the whole silhouette, and that the pin is on its region.

**The names on Drill's map can be read.**

- *Proved:* No two names are given places that overlap, and a name gets a line just when it has been moved.
- *Only tested:* That each name fits its place at any zoom, and that its line comes from its own region. That names keep off the dots and stay on the sheet.

**A click next door is told from a lookalike, and drilled.**

- *Proved:*
  - An answer is "next door" exactly when it picks a neighbor. It's "a lookalike" exactly when it picks any other wrong region that resembles the right one.
  - Either starts a drill that has both regions in it, unless you're in one already.
  - A drill's three rounds are drawn, faint and erased. Each lasts until all of its regions have been answered rightly.
  - Only a first try in the third round counts, and never for an outsider.
- *Only tested:* Which shapes resemble each other, and the choice of a neighborhood's third region.

**Drilling a unit never changes an outsider's scores, lean or status.**

- *Proved:*
  - No answer or other step changes an outsider's scores or lean, or marks it as met.
  - Only members are met. An outsider is asked only in a drill, and always as practice.
  - A drill has no outsider but those of the mistake that started it. Every decoy is a member or is in the drill.
  - The totals count each member once, and no outsider.
- *Only tested:* That the members are those of the unit that you chose, including after you change it.

**A member's land is never grey, and the grey changes no pick, verdict, score or opening view.**

- *Proved:* No member is ever chosen to be grey. Every outsider is, except in the questions of a drill that it's in. Nothing but the drawing of Drill's map uses that choice.
- *Only tested:* That members are drawn on top of the grey. That the patches where the grey fades out cover every erased border between grey and plain land, unless fog does. That a pick on grey land is judged like any other.
- *Only looked at:* The colors on the screen, in both looks, and how easily the marks on them are read.

**The view that a find or place question opens on never depends on which member is asked.**

- *Proved:* Any two find or place questions get the very same opening view, if they have the same map, the same members and the same regions in a drill.
- *Only tested:* That the view closes in, and shows every member's silhouette. That an answer's view shows an outsider that you picked. That names come inside the view, and keep clear of the buttons.

**Every unit can be finished, and is finished only when all its members are learned.**

- *Proved:* A unit, or the whole map, opens as finished just when all its regions are learned. Otherwise it finishes as you move on from the answer that makes the last one learned, and no sooner.
- *Only tested:* That every member gets its turn, whatever you did before and however the outsiders stand.

**A unit has two members and a name of its own.**

- *Proved:* Saving a unit is refused just when its name is blank or another unit's, or it has fewer than two members. Saving or deleting one changes no other. Clicking a region on or off changes no other member.
- *Only tested:* Which names count as the same. Matching a list, downloads, and remembering the choice. That a looked-up question stays practice when you change what you drill.

**Nothing that you do in one tab loses typed outlines that it didn't show you.**

- *Proved:* When you change the box, stored outlines that it hasn't shown are left as they are, or begin what's stored in their place. What you typed stays in the box. A box takes up another tab's outlines just when its own were stored.
- *Only tested:* That the dialog goes by those rules and hears other tabs, and that it clears the box only once the box's own map is saved.

**Deleting a map or a unit, or starting over, needs a yes.**

- *Proved:* Each of those steps runs only after a yes.
- *Only tested:* That it removes just what you were asked about.

Everything else is only tested: the shading, the scales, typed names, pasting, tracing and inventing. That a traced picture stays and goes when it should is tested, and how it lies on the sheet has only been looked at. A few conditions are checked at run time, as when saved data is read: a point is on the sheet, a ring has three corners, a region has an island, and a score is within its goal.

## The code

    stet test       # checks the code and runs its tests, some of which need Chromium
    stet prove      # proves its claims
    stet release    # writes the site to site/dist

In site/src, map/ has the geometry, learn/ has the student's model and the questions, units/ has a map's units and the choosing of their members, and invent/, paste/ and trace/ are the three sources of maps. None of those has a var or a view. state/ holds and saves what the page knows, and views/ draws it.

These are good places to start reading:

- A `Region` (map/region.stet) is an outline as it was given and saved. A `Land` (map/land.stet) is what's left of it once others are cut out, and an `Atlas` has those, with their borders and shapes.
- `border_between`, in map/atlas.stet, tries each way of finding a border.
- A `Session` (learn/session.stet) poses the questions and judges the answers, and learn/lookups.stet says which have been looked up.
- The tests share their maps in map/samples.tests, and their steps on the page in visitor.tests. example.tests follows the example at the top of this file.

The page uses Stet's look, zoomable, data_table, undo, uploads, icons, tabs, dialog, menus and toasts, and combobox for a unit's members. It leaves out these:

- combobox for answers, since suggesting names would turn recall into recognition.
- tooltips, which on the map would give answers away.
- shortcuts, since the only keys belong to the map while it has the focus.
- panes, since the map has fixed proportions and already takes the room that there is.
