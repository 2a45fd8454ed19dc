# Reviews

## 2027-01-09, of 1ab5db7

I built the release and drove it in Chromium 156 with real keys, clicks and pastes. I tried odd lines,
marks and files, the copied table, Undo, two tabs, full storage, a damaged save, a phone's width, and
each slider at up to 14,000 readings (the slowest step took 4.4 s). I also grouped some thousands of
made-up surveys with and without a share. I saw nothing that breaks a proved claim.

Unless it says otherwise, a case starts from "Start your own survey", with one "Dip direction / dip"
notebook and the sliders as they come: a reach of 20°, a smallest family of 5 and a share of 0%.

### Bugs

**1. Of two like sets that are well over the reach apart, one is lost, and its rating with it.**

- *Input:* a heading of 105°, and 50 readings: each of the dips 60, 65, 70, 75 and 80, with each of the
  directions 125, 130, 135, 140, 145 (one set) and 155, 160, 165, 170, 175 (the other).
- *Right:* two families of 25, at 135/69.9 ("Very favorable") and 165/69.9 ("Very unfavorable"), as a
  reach of 15° gives. Their averages are 28° apart, and every reading is within 15° of its own, so that
  grouping keeps every rule at 20° too. README.md said that only a small crowd beside a far larger one
  is missed, and the Guide still does.
- *Seen:* one family of 34 at 140.8/69.3, "Very favorable", and 16 unassigned. Nothing is rated
  unfavorable.
- *It's common:* with Fisher sets (K of 60, whole degrees, no strays) about 135/50 and 135/80, there
  was just one family in 26 of 40 surveys of 200 and 100 readings. So there was in 10 of 40 surveys of
  100 and 100, one of which gave 140 readings at 136.4/64.3, between the two sets.

**2. A share removes families that have more readings than it asks for.**

- *Input:* 50 readings: each of the directions 125, 130, 135, 140 and 145, with each of the dips 40, 45,
  50, 55, 60 (one set) and 68, 73, 78, 83, 88 (the other). At 0% they're two families of 25, at 135/49.8
  and 135/77.9. Set the share to 25%, where the page says "A family takes at least 13 readings".
- *Right:* the same two families, since each has nearly twice that. The ticket's warning is only of a
  family that was seldom measured.
- *Seen:* one family of 35 at 135/66.6, which is neither set, and 15 unassigned. A "Smallest family" of
  13 does the same.
- *At 5% too:* a made-up survey of 168 readings lost a family of 12 when one took 9. In 15,000 groupings
  at 5% to 25%, a family that was large enough went mostly unassigned 126 times.

**3. After a decision in Review, the undo and redo keys put old readings in a second time.**

- *Input:* paste the four lines `135/60`, `140/58`, `130/62` and `135/60 NW`, with a line break at the
  end. Type `150/40` and Enter. Click "Dips SE" in Review. Click below the last line of the readings,
  press Ctrl+Z eight times, and then Ctrl+Shift+Z once.
- *Right:* Ctrl+Z takes back the decision, as it does with the focus on Review. Redo gives only a text
  that the notebook once had, so there are never more than five readings.
- *Seen:* Ctrl+Z does nothing that shows. Ctrl+Shift+Z then adds the four pasted lines again at the end,
  so there are nine readings, and F1 has 7 in place of 5. That's saved, and is still there after a
  reload. The Undo button takes it back, if it's noticed before then.
- *Also:* type just `135/60 NW`, click "Dips SE", click in the readings, and press Ctrl+Z four times and
  Ctrl+Shift+Z once. The line becomes `135/60 NW [dips SE]1135/60 NW`.

### For the owner to decide

These follow README.md or the ticket, but could hurt someone.

- **A share can make a stretch look safe.** 95 of `000/60` and 5 of `090/80`, in a stretch that heads
  toward 0°, have a worst rating of "Very unfavorable" at 0%, and "Very favorable" at 6%. The Guide warns
  of that, but the chart and the table don't, and the exports don't give the sliders' settings.
- **A share can blend two small families into one that nobody measured.** 84 of `300/30`, 8 of `135/60`
  and 8 of `175/60` are three families at 0%. At 10%, the last two are one of 16 at 155/58.4, which is 17°
  from all of its readings. README.md says only that such readings are unassigned, or go to a family
  that reaches them.
- **A spreadsheet's row with no dip can pass for a reading.** With two decimals after a comma,
  `135,25;60,75` is unreadable, but `140,50;` is accepted as 140/50. So it is with a tab for the `;`.
- **A mark in quotation marks gives its readings the mark before.** A CSV file writes `@ 1+244,5` as
  `"@ 1+244,5"`. Under `@ 10`, that line is an unreadable reading, which Review offers to leave out, and
  the readings below it are at 10 m. A zero-width space before the `@` does the same.
- **A slow drag is several steps to undo.** Drag the share from 0% to 4%, hold it there for over two
  seconds, and go on to 8%. One Undo gives 4%. The ticket's case 7 has one drag as one step, but the
  other sliders are written the same way.

## 2027-01-09, of e5b8d41

A second look at the same code, where the review above didn't go. I drove the release in Chromium, and
tried stretches (changing, reordering, removing, Elsewhere), double clicks, fields left half typed, the
arrow by mouse and touch, the Back button, the tables' sorting and filters, the downloaded files, more
odd lines, fast typing in 3,000 lines, and the results' alignment at six screen scales. I also grouped
some 15,000 made-up surveys of one set alone, and tried gaps that README.md names. I saw nothing that
breaks a proved claim.

Cases start as they do above. The bugs' numbers go on from there, and are worst first.

### Bugs

**4. A crowd with no neighbor at all loses one edge, or is cut in two, and its rating can improve.**

- *Input:* a heading of 45°, and 30 readings: each of the directions 130, 135 and 140, with each of the
  dips 28, 32, 36 and so on to 64.
- *Right:* one family of 30 at 135/45.9, "Very unfavorable", as a reach of 21° gives. The readings are
  evenly spaced, and all are within 18.6° of that average. README.md says that a crowd that stands clear
  is one whole family, and names only failures that have a neighbor.
- *Seen:* a family of 27 at 135/43.9, rated "Fair". The three steepest readings are unassigned, though the
  three gentlest are about as far out.
- *Cut in two:* the same directions, with the dips 30, 35 and so on to 70, are families of 15 at 135/39.9
  and 12 at 135/62.4, with no gap between them. A reach of 21° gives one of 27 at 135/49.9.
- *How often:* among lone Fisher sets whose readings were all within 20° of their average, 238 of 1,200
  didn't come out whole with 12 readings and a K of 30, and 130 of 1,200 with 20 and a K of 40. Nearly all
  of those lost an edge. Of any lone sets of 20, 18 in 100 were cut in two at a K of 20, 2 at 30, and none
  at 50.

**5. A double click on "Remove this stretch" also removes a stretch that wasn't chosen.**

- *Input:* add the stretches 0–10, 10–20 and 20–30. Choose 20–30, and double-click the bin beside the
  list. Or, in the example, choose 1260–1300 m and do the same.
- *Right:* only the chosen stretch goes. A double click on a notebook's bin, or on a button in Review,
  acts once.
- *Seen:* 20–30 goes, and so does 0–10, with its heading, and that's saved. The example is left with no
  stretches. There's a message for each, but one Undo brings back just 0–10. It was the same with 60, 150
  and 300 ms between the clicks.

**6. The plot writes one family's name on another family, and hides names.**

- *Input:* five each of `000/25`, `180/25`, `090/70` and `090/42`.
- *Right:* all four names can be read, each by its own family.
- *Seen:* "F3" (090/70, "Very unfavorable") is in the very middle of F2's circle (090/42, "Fair"), and
  covers F2's dots and its cross. Only its color says otherwise. "F1" can't be seen, since "F4" is on top
  of it. The cards and the tables are right.

### For the owner to decide

- **Elsewhere is rated at a heading that nobody entered.** Paste `@ 5`, six of `090/70`, `@ 100` and six
  of `000/70`, and add the stretch 0–100 at 90°. The last six are "Very favorable", since Elsewhere still
  heads toward 0°. At 90° they're "Very unfavorable". The page's families table has no heading column.
- **Where north is can turn the worst rating into the best.** README.md says only that a declination may
  regroup some readings. Take `339/65`, `359/66`, `356/43`, `014/60`, `332/68`, `336/43`, `016/69`,
  `338/75`, `332/63` and `357/53`. At a heading of 30°, there's a family of 6 at 342.5/64.6, "Very
  unfavorable". With a declination of 3° and a heading of 33°, which is the same rock and the same
  tunnel, it's 6 at 357/54.3, "Very favorable".
- **Pasting over the example mixes real readings with made-up ones.** On a first visit, replace Day
  shift's text with `@ 1240` and six of `160/60`. They get the example's declination of 3.5°, and join
  made-up readings in a family of 16. The page still says "Example data", but the copied table doesn't.
- **The same file opened twice is counted twice,** with no warning. Three readings then make a family.
- **The heading and the declination refuse a decimal comma,** though readings and marks take one. `3,5`
  gets only "This isn't valid.", and the old value stays.
- **A slip of one pixel on the arrow turns the tunnel.** Pressed off its middle, it jumped from 44.5° to
  47°.
- **Two more of README.md's limits are as it says.** Between `140,5/60` and `138,5/61`, the line `135,5`
  is accepted as 135/05. Ten tight readings 30° from a set of 200 had no family in 40 surveys of 40.
