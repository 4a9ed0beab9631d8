# Learning a Blank Map

A map drill that works out whether you know a region by its shape or by its neighbors, and takes away whichever clue you lean on. It runs in the browser with no server, and keeps your maps and your progress there. It's written in Stet, whose pages are experimental, and has only been tried in Chromium.

    stet run --watch    # serves the page
    stet test           # checks the code and runs its tests, some of which need Chromium
    stet prove          # proves its claims
    stet release        # writes the site to site/dist

## Using it

- **Drill** starts at once on an invented continent. You meet regions a few at a time, and then click them, name them and drag them into place while the borders fade. Between questions, the map is shaded by mastery. Once a map has units, you choose one of them or the whole map.
- **Study** shows the names, each region's neighbors and lookalikes, and how well you know it. It's also where you make, change and delete units.
- **Maps** invents another continent, or takes your outlines. You can also download a map, revise a copy of it, start it over or delete it.
- **Trace** lets you click out your own regions, over a picture if you like. Clicks snap to the borders that are there, and follow them.

On the map, the arrow keys aim (finely with Shift), and Enter picks. Zoom with the buttons, a pinch, or Ctrl and the wheel.

Outlines can be a GeoJSON FeatureCollection, or lines like these, where y grows downward. A bar or a repeated name adds an island, and a ring inside another is a hole.

    Arden: 0,0 4,0 4,3 0,3
    Brevia: 4,0 7,1 4,3 | 8,0 9,0 9,1

A name is repeated if it differs only in case, or in the amount of space around its words. A region that's drawn wholly on another is cut out of it. When outlines are pasted, one that has under 1% of its area left after that is left out, and the dialog says so. An island that's also an island of a smaller region counts as covered.

A download has a first line that keeps it from being scaled again, and lists each region's seams after its rings. It ends with a line for each unit:

    Unit {"name":"The coast","members":["Arden","Brevia"]}

A tracing, or up to 200 KB of typed outlines, is kept until its map has been saved. A revised copy starts with no progress. Clear doesn't ask first, and can be undone until a reload.

## Units

A unit is a named part of a map, such as what's on Friday's test. Its regions are its members, and the others are outsiders.

- **Making one.** Click regions on and off, search for them, or paste a list with one name a line. The list adds to the members as you type, and a click overrules it. Its names are matched as typed answers are. Blank lines and repeats are skipped, and lines that match nothing are listed back. A unit needs two members, and a name that isn't blank or another unit's, ignoring case and extra spaces. Units may overlap. Renaming, changing or deleting one changes no progress.
- **Choosing one.** Each map remembers the last choice after a reload. Until then each tab keeps its own choice, as it keeps its own map. Changing the choice or its members ends any drill, and a new name doesn't. If the chosen unit is deleted, in any tab, you're back on the whole map.
- **A question that such a change interrupts stays open.** So if you look it up, before the change or after it, the next question about its region is practice, in whichever unit that comes. Meeting one of its neighbors in another unit isn't looking it up.
- **Progress.** A region has one score and one lean, whichever unit you earned them in. Only members are met, asked and reviewed, and half-learned outsiders don't hold them up. Drill's totals and scales count just the members, and once all are learned it offers more review or the whole map. Study always shows and counts the whole map, and gives each unit's count beside its name.
- **Outsiders** are named as neighbors, have their dots, and can be picked or typed, with the same verdicts. One that's next door or a lookalike starts a drill, in which its own questions are always practice, and it counts as a member for the view and the decoys. Its scores, lean and status never change.
- **The grey.** In Drill, outsiders are grey, both during questions and between them. During a question the members have one plain color, and so has an outsider that's in the drill. A member's land is never grey, so where it overlaps an outsider's, it's on top. Dots, names and their lines have a pale edge in a unit's questions, to be read on grey as on any land.
- **The grey never redraws an erased border.** Its edge would give back the shape that the question has taken away. So where a member's borders are erased, the grey fades out just short of it, in a soft round patch. A member that's over a tenth of the opening view across has several smaller patches, so that most of the grey stays, and those do show roughly how it lies. A decoy is treated as the answer is. A small outsider inside a patch looks plain for that question. Away from the patches, the grey comes right up to a drawn or faint border.
- **Decoys** are members, so there's none if every other member is next door. A neighborhood's third region is a member too, or there's none.
- **The view.** Wherever Drill would open on the whole map, it closes in on the members' silhouettes, with a margin, up to a zoom of 12. So a find or place question's view never depends on which member is asked. You can still zoom out. After a wrong pick of an outsider, the answer's view takes in all of that outsider's islands.
- **Names stay in view** while you drill a unit, however you zoom or pan, and keep clear of the zoom buttons. If a region's middle is outside the view, its name comes inside, with a line toward it. On the whole map, they stay by their regions. A finished unit names just those members that have room.
- **Keeping them.** Units are saved with their map and deleted with it. Start over keeps them, a download carries them, and a revised copy has none. When a download is reopened, a member that's missing or left out is dropped, with no allowance for typos. So is a unit that would then be refused, and the dialog says so.

## How it decides

The brief leaves these open.

- **Clues.** Each question gives one. *Shape* is the silhouette, with no names on the map. *Neighbors* is the names around the region, with its own borders erased. They take turns.
- **Leaning.** You lean on a clue for a region if you succeed with it and fail with the other. Picking a faraway lookalike is leaning on shape. Picking next door while the shape is on show is leaning on neighbors. After a failure with a clue, it takes two right answers running to succeed with it. So the clue that you lean on comes back after two right answers without it.
- **Fog** covers a region's silhouette, and the shallows around it, while you name it by its neighbors. A pin marks it then. While its shape is taken away, fog also covers it in a find question, and each of its decoys alike, with no pin. A find question's card then adds "It’s somewhere under the fog." Names and dots show above the fog, and picks count as they do without it. Other find questions have no fog, and it lifts once you answer.
- **Drills.** A pick next door starts a drill of that neighborhood, and a lookalike starts one of that pair. Its three rounds have borders that are drawn, faint and then erased. Only a first try in the last round counts. A reload ends a drill, but keeps your progress.
- **Learned** is a score of two for the name and three for the position. A right answer adds one, and a miss takes one away. A question doesn't count if, while it's open, you look at Study or at a tracing that has its region's name. That holds after a reload too. Study in another tab doesn't make this tab's open question practice until this one is reloaded, since a forgotten tab would stop every answer from counting.
- **Borders.** A map is rounded to a sheet that's 10,000 units wide, and measured there. Rounding can smear a corner, so outlines have to coincide for 12 units, or stay within 6 units of each other for 40, however many corners either has. A speck, which is under 48 units around, needs to coincide for only a quarter of its outline. Meeting at a corner or a tip isn't a border. So where outlines touch and then draw apart in a wedge, they're measured only as far as the last corner that's within 6 units. A third region that lies between two outlines parts them, though one under 3 units wide may not.
- **Three limits.** A strait of 6 units or less can't be told from a careless outline, so it's a border. On a map of the world, that's about 0.2°. A finely drawn wedge of under about 10° stays that close for long enough, so it's a border too. And outlines that merely overlap, by more than 6 units, aren't neighbors.
- **Seams.** Outlines that have an edge in common as they're pasted, with the same two corners, are neighbors however short it is. Both regions keep it as a seam, so they stay neighbors after a reload, in a download and in a revised copy. It doesn't count where another region is cut out of one of them. A download is rounded already, so it gains no new seams, and nor does a map that was saved before there were any, until its outlines are pasted again.
- **A border is in one place.** Its width plus its height has to come to that same 12 or 40, counting one piece and the others within 6 units of it, or within 40 if the outlines are only close. So neither two smeared corners nor both sides of a sharp tip add up to a border.
- **An exclave** inside another region makes them neighbors, however small it is, if it can be drawn. An island out in a lake is no exclave.
- **Lookalikes** share no border, and overlap well when they're centered, north up, at the same area. Thin shapes need 50%, and round ones up to 80%.
- **Picks.** A click or a drop on a region's land counts for that region, at any zoom, with borders drawn, faint or erased. Where outlines overlap, the region asked for wins. A pick just offshore counts for the nearest shore, whichever region was asked for. Open water costs nothing. A pick is rounded to the sheet's units, so a region that's under a unit thick is picked on its outline.
- **Dots.** In every find or place question, with borders drawn, faint or erased, every small region shows an unnamed dot at its middle. Small means that its largest island, less any lakes and enclaves, has less area than a square of 150 units a side. All dots look alike, have a radius of 50 units on the whole map, and keep their size on screen when zoomed. A name that's given as a clue still shows, above the dot.
- **Names on the drill's map** don't overlap each other, at any zoom. One that would cover another, a dot, the pin or the middle of another named region, or would run off the sheet, is moved to a free place nearby, and has a line to its region. If there are more than the sheet can hold, some run off it until you zoom in.
- **A pick on a dot** counts for that dot's region, or the nearest dot's if there are several. That holds over water, and over a large region's land even if it's the one asked for. But a small region's own land always counts for itself, and a drop on the dragged region's own land is always right.
- **Names** may have any case, accents and spacing, and one typo if they have five letters. Where only accents, spaces or punctuation tell two names apart, you have to type them. A name that isn't on the map costs nothing.

Coasts are never erased. A gap between two pasted outlines is drawn as a coast too. A small region that shares no border keeps a thin outline until some border is erased.

## The rules, and how they're checked

The proofs say nothing of a call that panics, or of what a view draws.

**Regions are neighbors only when they share a stretch of border.**

- *Proved:* Any two neighbors have a seam that's on both outlines, or an island of one fills a hole in the other, or they have stretches whose ends lie on both outlines, to within the 6 units. Unless one is a speck, those stretches spread over at least 12 units in one place, so smeared corners don't pass for a border. Regions are always neighbors, each of the other, if they have a seam that's on both outlines, or a whole edge of 12 units in common, or if an edge of each is measured to coincide for 12 units or to run together for 40 with no third region found in the gap. Passing over distant edges and regions loses none of those.
- *Only tested:* Finding the seams as outlines are pasted, and keeping them. That every exclave makes a border, and whether an island fills a hole. That a border is found when it's made wholly of shorter pieces, however many corners it has, and that the outlines stay close between a stretch's ends. That one which is only close needs all 40 units, and how much a speck needs. Whether two different edges count as parallel or as coinciding. That a third region in the gap parts two others. Listing the edges that have a region's land beside them, fitting outlines to the sheet, and cutting out enclaves.

**A click on any of a region's islands counts for it.**

- *Proved:* Unless it's a large region's land under a dot, a point on any island picks a region that has land there, and a point on any island of the region asked for picks that region and is judged right. Only a region that's too thin to hold its own middle has more land than its islands, and then at most that middle and its outline. A drop on the dragged region's own land, or exactly in place, is right even under a dot. Any other pick on a dot goes to the nearest dot, unless it's on a small region's land. Away from land and dots, it goes to the nearest shore of any island or lake, whichever region was asked for, and to nothing just when no shore is within reach. Study's picks follow the same rules, with no dots and no thin regions' extra land.
- *Only tested:* Whether a point is inside an island, which point of an edge is nearest, and which point is under the pointer. The reach and the dots' radius that the page passes in.

**Every region, however small, can be learned.**

- *Proved:* In any question about a small region, a pick on its very middle is right. Every small region has a dot in every find or place question and in no other, and no large one ever has. Outside a drill, each new question counts unless you look it up, toward a score that still has room if there is one. After any history, two right names and three right positions with no miss among them make a region learned.
- *Only tested:* Which regions are small, where their middles are, and that dots are drawn where they count. That the pointer can reach that middle. That every region gets its turn, so that a student can finish. That a pasted region with next to no land is left out.

**A region is learned only once its name and its position have been recalled.**

- *Proved:* From a fresh start, a region's scores are exactly what its answers add up to, so it's learned only after two right names and three right positions. A session records each answer once, as it was judged, under the name of the region asked for and no other. Only naming that region raises its name's score, and only finding or placing it raises its position's. A miss that counts leaves it unlearned. Practice changes no score, and nor does any other step of a session. The totals count those scores, and a session is finished only if every region that it drills is learned. The compiler checks that the page records an answer only through a session, and saves progress only when it answers or moves on.
- *Only tested:* That the page hands the session the region that you picked or typed, and tells it when you've seen the names. That no two regions of a map have one name. That progress is saved with the right map, and read back after a reload or in another tab.

**The clue that you lean on is removed.**

- *Proved:* After any run of answers, your lean is exactly the one that "Leaning" above describes, and right answers alone never give one. No open question has the clue that you lean on for its region, and two right answers without that clue end the lean. A shape question has no names for the map. A neighbors question names exactly the regions that border the answer or a decoy, other than those themselves, and that includes every neighbor of the answer. It erases all of their borders, and never has a loose piece. If you're to find the region, it has a decoy, unless every other region that you're drilling is next door. Every other border has the question's own ink. While a region's shape is taken away, any question about it puts just that region and its decoys under fog. Otherwise only a region that's to be named by its neighbors is.
- *Only tested:* That the page draws just what the question allows, that the fog hides all of a silhouette's outline, and that the pin is on its region.

**The names on the drill's map can be read.**

- *Proved:* The places that are chosen for any names leave no two overlapping, and a name gets a line just when it has been moved.
- *Only tested:* That the page draws each name at that place and size, at any zoom, and each line from its own region. That names keep off the dots and stay on the sheet.

**A click next door is told from a lookalike, and drilled.**

- *Proved:* An answer is "next door" exactly when it picks a neighbor, and "a lookalike" exactly when it picks another region that resembles the right one. Unless you're in a drill, either starts one that has both regions in it. Its rounds are drawn, faint and erased, each lasts until all of its regions have been answered rightly, and only a member's first try in the third counts. On the whole map, every region is a member.
- *Only tested:* Which shapes resemble each other, and the choice of a neighborhood's third region.

**Drilling a unit never changes an outsider's scores, lean or status.**

- *Proved:* No step of a session changes the scores or the lean under any name but a member's, or whether it has been met. Only members are met, and outside a drill only they are asked. An outsider's question is always practice. Every decoy is a member or is in the drill, and a drill has no outsider but the regions that were asked for and picked. The scores that a session gives for the totals are each member's once, and no outsider's.
- *Only tested:* That the session is given the members of the unit that you chose, and begins again when they change. That Drill shows those totals.

**A member's land is never grey, and the grey changes no pick, verdict, score or opening view.**

- *Proved:* The regions that a session gives to be drawn in color are all of its members, and its drill's regions while a question is open, and no others. The compiler checks that only the drawing of Drill's map asks which they are.
- *Only tested:* That the page draws just the others grey, and under the members. That the patches cover every erased border between grey and plain land, unless fog does. That a pick on grey land is judged as before.
- *Only looked at:* The colors on the screen, in both looks, and how easily the marks on them are read.

**The view that a find or place question opens on never depends on which member is asked.**

- *Proved:* Any two find or place questions open on the very same view, if they have the same map and members, and the same regions are in a drill.
- *Only tested:* That it closes in, and shows every member's silhouette. That an answer's view shows a picked outsider. That the page opens on that view, and that names come inside it and keep clear of the buttons.

**Every unit can be finished, and is finished only when all its members are learned.**

- *Proved:* A session opens as finished just when all its members are learned. After that, it finishes just when you move on from an answer that made a region learned, and they all are.
- *Only tested:* That every member gets its turn, whatever you did before and however the outsiders stand.

**A unit has two members and a name of its own.**

- *Proved:* Saving a unit is refused just when its name is blank or another unit's, or it has fewer than two members. Saving or deleting one changes no other, and a click changes just that region's membership.
- *Only tested:* Which names count as the same. Matching a list, downloads, and remembering the choice. That a looked-up question stays practice when you change what you drill.

It's also proved that the page's steps to delete a map or a unit, or to forget its progress, run only after a yes. Everything else is only tested: the shading, typed names, pasting, tracing and inventing. Tracing over a picture has only been looked at. A few limits are checked at run time, as when saved data is read: a point is on the sheet, a ring has three corners, a region has an island, and a score is within its goal.

## The code

In site/src, map/ has the geometry, learn/ has the student's model and the questions, units/ has a map's units and the choosing of their members, and invent/, paste/ and trace/ are the three sources of maps. None of those has a var or a view. state/ holds and saves what the page knows, and views/ draws it.

The page uses Stet's look, zoomable, data_table, undo, uploads, icons, tabs, dialog, menus and toasts, and combobox for a unit's members. It leaves out these:

- combobox for answers, since suggesting names would turn recall into recognition.
- tooltips, which on the map would give answers away.
- shortcuts, since the only keys belong to the map while it has the focus.
- panes, since the map has fixed proportions and already takes the room that there is.
