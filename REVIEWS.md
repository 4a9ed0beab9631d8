# Reviews

Of the bugs below, only 4 is still open. Of the questions for the owner, the one about far islands led to README.md's rule for silhouettes, and the owner has settled that the other things stay as they are.

## 2027-01-08, at b4ac9f5

I drove the built page in Chromium. I tried pasting odd names, repeated lines, outlines inside others and huge numbers, tracing, downloading and reopening, double clicks, two tabs at once, a phone's size, and maps of up to 3,000 regions or 700,000 corners. I played a unit to its end in the dark look, with a pair's drill on the way. I saw no panic, and no fault in the scores, the drills' rounds or the outsiders' progress. I didn't try touch, full storage or tracing over a picture.

### Bugs, worst first

Points are in the pasted coordinates, and each map starts with no progress.

**1. A second tab destroys typed outlines.** Open the page in two tabs. In the first, type some outlines into Paste outlines, and close the tab without adding them. In the second, open Paste outlines, click "Try an example" and "Add this map", and reload.

- *Right:* The outlines are still there. README.md says that they're "kept until its map has been saved".
- *Seen:* The second tab's box was empty, so nothing warned her. After the reload, the outlines are in neither the box nor her maps. Without the second tab, they outlast a reload.

**2. An outline that's pasted twice gives wrong lookalikes.** Paste these, and pick a wrong region when asked to find or place Arden.

    Arden: 0,0 10,0 10,10 0,10
    Brevia: 20,0 30,0 30,10 20,10
    Corin: 40,0 52,0 46,10

- *Right:* Repeating a line changes no land, so it changes no verdict. As above, the square Brevia is a lookalike at 100%, and the triangle Corin is none.
- *Seen:* With Arden's line twice, Brevia "neither borders Arden nor closely matches its shape". With all three lines twice, Corin is "A lookalike", which takes Arden's shape away and starts a drill. The dialog says only "Found 3 regions." A download of the American West, pasted twice, has 11 pairs of lookalikes in place of 4, such as Idaho and New Mexico.

**3. A province that's drawn around a hole in its country gives a false border, or isn't cut out.**

    Italy: 0,0 100,0 100,100 0,100 | 34,34 38,34 38,38 34,38
    Lazio: 30,30 70,30 70,70 30,70 | 34,34 38,34 38,38 34,38
    Vatican: 34,34 38,34 38,38 34,38
    Other: 100,0 130,0 130,100 100,100

- *Right:* Lazio is cut out of Italy, which then has no land near the Vatican. SPEC.md makes neighbors only of regions that share a stretch of border.
- *Seen:* Italy "borders Lazio, Vatican and Other". Picking 36,36 for Italy is "Next door", and takes its neighbors away.

Here the hole is a lake in the province's middle:

    Land: 0,0 100,0 100,100 0,100 | 45,45 55,45 55,55 45,55
    Shire: 30,30 70,30 70,70 30,70 | 45,45 55,45 55,55 45,55
    Other: 100,0 130,0 130,100 100,100

- *Right:* Picking 35,35 for Land is next door, in Shire, as it is without the lake. README.md says that a region that's drawn wholly on another is cut out of it.
- *Seen:* "Yes, Land". Land's silhouette still takes in Shire, and their border is drawn around the lake.

**4. What provinces leave of a country can be named in the wrong place, and marked wrong when it's placed.**

    Spain: 0,0 100,0 100,100 0,100
    Leon: 0,8 50,8 50,100 0,100
    Aragon: 50,8 100,8 100,100 50,100
    France: 0,-40 100,-40 100,0 0,0

- *Right:* Spain is the strip from y = 0 to 8. Its name is on that strip, and a piece that's dropped over it is right.
- *Seen:* "Meet Spain" puts the name at 0,50, on Leon's coast. In "Place Spain", the piece is held by that same point. Dropped over the strip, one pixel east of exact, it gets "Next door. You chose Leon", and Spain's neighbors are taken away.

### For the owner to decide

I saw each of these. They may be wanted, and README.md gives some of them, but each could hurt a student.

- **The grey gives way at erased borders,** though the ticket asks for it in every question. In a unit of Nevada, Utah and Wyoming, wide strips of the states around them have the members' color. A small outsider beside the answer can be wholly plain. No card says why.
- **With no decoy, the color gives the answer away.** In a unit of just Ghana and Togo, "Find Ghana" by its neighbors names Togo, so the only other plain land is the answer.
- **Coasts are never erased.** With no lean, an island or a coastal region shows its shape when it's to be found by its neighbors.
- **GeoJSON's names are guessed, and the dialog doesn't show them.** Four provinces with `ADM0_NAME` before `ADM1_NAME` are merged into their two countries, with no warning. With `GID_0` before `COUNTRY`, the regions are called GHA and TGO.
- **A unit's list forgives a typo silently.** On a map with Ireland and no Iceland, the line "Iceland" adds Ireland, and isn't listed back.
- **A looked-up answer can still count.** With "Find Ghana" open, open another map, choose "Revise a copy" of the first, which shows its names, and go back: Ghana's question counts. Or look at Study during a drill's "Find Togo", and click Leave: "Find Togo" is asked again, and isn't practice.
- **A hole in a province becomes sea,** even where the country that it's drawn on had land. Take the lake out of Land's line in bug 3, and a pick in Shire's hole is "open water".
- **The limits on borders teach wrong neighbors, with no warning.** On a map as wide as the world, a strait of 0.15° is a border, and outlines that overlap by 0.4° aren't neighbors.
- **Clear in Trace doesn't ask,** and after a reload the tracing is gone for good.
- **A download that's cut short can open with no warning.** One that was cut after a region's third corner opened without the rest of its regions or its unit.
- **Some large maps are slow at every load.** With other runs sharing the machine, a region of 8,000 islands took 17 s to read, 27 s to add and 17 s to reload. 3,000 regions with hairline gaps between them took 13 s to reload, against 2 s without the gaps.

## 2027-01-08, a second look, at 638b474

The code is as it was above, so those four bugs are still open. I drove the released page in Chromium, where that review didn't go. I tried emulated touch, the keyboard, tracing over a picture, renaming and undoing, full storage, files in other encodings, names with letters such as Ł and Đ, and a tab that was frozen or left while another moved on. I also gave over 300 answers, by mouse and by touch, with random mistakes and reloads, and checked the verdicts, scores, leans, names and fog against README.md's rules. They all agreed. I saw no panic and no lost work: with storage full, the page warns, and the outlines and the tracing outlast a reload. I had no real phone and no real GeoJSON.

### Bugs, worst first

They're numbered on from those above. Each map starts with no progress.

**5. A province that's a whole island borders its country across the sea, and isn't cut out of it.**

    Italy: 0,0 40,0 40,60 0,60 | 10,70 30,70 20,85
    Sicily: 10,70 30,70 20,85
    Lazio: 5,20 20,20 20,35 5,35

- *Right:* Sicily is cut out of Italy as Lazio is, and borders nothing. README.md says that a region that's drawn wholly on another is cut out of it, and SPEC.md makes neighbors only of regions that share a stretch of border.
- *Seen:* Study says that Sicily shares a border with Italy. Asked for Sicily, picking 30,10 on the mainland is "Next door", which takes Sicily's neighbors away and starts a drill. Asked for Italy, picking Sicily at 20,75 is "Yes, Italy", while picking Lazio at 10,25 is a miss.

**6. A silhouette can leave out land that's joined to the rest, which gives wrong lookalikes.** Arden is one dumbbell, given as three pieces that touch. Brevia is the very same dumbbell as one outline, and Corin is a dumbbell with an end missing.

    Arden: 0,0 10,0 10,10 0,10 | 10,4 20,4 20,6 10,6 | 20,0 29,0 29,10 20,10
    Brevia: 0,20 10,20 10,24 20,24 20,20 29,20 29,30 20,30 20,26 10,26 10,30 0,30
    Corin: 40,0 50,0 50,4 60,4 60,6 50,6 50,10 40,10

- *Right:* Arden's silhouette is the whole dumbbell, since none of it is a distant island. Brevia is its lookalike.
- *Seen:* The silhouette lacks the east end, which is 43% of the land. Asked for Arden, picking 5,25 gives "You chose Brevia, which neither borders Arden nor closely matches its shape." Picking 45,5 gives "You chose Corin. Its shape matches Arden by 100%". In the drill that follows, with "Taken away: shape", Arden's east end sticks out of the fog.

**7. A traced country that's divided into provinces is still drilled, with no land.** In Trace, click out these in turn, in the sheet's units, and then click "Drill this map".

    Land: 2000,1000 8000,1000 8000,6000 2000,6000
    West: 2000,1000 5000,1000 5200,3500 5000,6000 2000,6000
    East: 5000,1000 8000,1000 8000,6000 5000,6000 5200,3500

- *Right:* Land is left out, or she's told that it has no land. The owner has already reported "I'm asked to find a country that has no land" as a fault (the ticket at a44d4d8), though that ticket's cure names only pasting.
- *Seen:* There's no warning. She meets Land, "Find Land" has an empty tray for its shape, and "Name this region" shows a blank. Land is a dot on West's coast at 2000,3500, and counts among the regions to be learned. The same map's download, pasted back, says "Land is left out because others cover it."

### For the owner to decide

I saw each of these too.

- **A silhouette drops a far island however large it is,** and neither the page nor README.md says so. With rough outlines in true degrees, Malaysia's silhouette is just its part of Borneo, without the peninsula that borders Thailand.
- **A silhouette that fits two regions has only one right name.** With `Arden: 0,0 10,0 10,10 0,10` and `Brevia: 10,0 20,0 20,10 10,10`, "Name this region" shows a lone square, so she has to guess. A wrong guess is a miss, and takes away the neighbors, which are the only clue that tells the two apart.
- **Two names for one outline are called neighbors.** Paste Burma and Myanmar with the same corners, and Study says that they share a border. The dialog gives no warning.
- **Different places with one name are merged, with no warning.** Two GeoJSON features called Limburg become one region. If a city called Moscow is drawn on a province called Moscow, the city becomes sea. Likewise in Trace, tracing a region again a little larger, under its name, turns all of its old land into a lake.
- **A drill can ask for a region that she hasn't met.** Pick Brevia for Arden before meeting their neighbor Corin, and the drill opens with "Find Corin". Its "Meet" card then never comes.
- **A double click zooms the map, but also answers.** Double-clicking a neighbor for a closer look was recorded as "Next door".
- **On a phone, a drop on the strip below the map counts for land that's out of view.** At 390 by 800 and zoomed in once, a piece that was let go on the sea-colored strip beside the zoom buttons was "Next door".
- **On a phone that's held sideways, the question opens out of sight.** At 844 by 390, the map fills the window, and she has to scroll down to read what to find or place.
- **The arrow keys move "Drilling" just one step.** The first press changes the unit and takes the focus away, so a second press doesn't reach the next unit.
- **A map that has both Portugal and all of Russia is split at the date line.** Russia's eastern tip is drawn at the far west of the sheet, and everything else is about half the size that it could be.
- **A file in Latin-1 or UTF-16 gets "That file isn’t text."** If another file was opened before it, that one's preview stays.
- **"Revise a copy" is missing from the menu of a map that has over 10,000 corners.** Neither the page nor README.md says why.
