# Fracture Sets

A web page that turns tunnel crews' compass readings, in whichever notation each crew uses, into one
table of planes. It groups them into fracture families on a circular plot, and shows how each family
meets the tunnel, in each stretch of the drive. It has no server, and the survey is saved in the
browser.

It's written in Stet, whose pages are experimental. It has been tried only in Chromium.

    stet run --watch    # serves it at http://127.0.0.1:8080 (needs Node 22.15 or later)
    stet test           # runs the tests, for which it needs Chromium
    stet prove          # proves the claims
    stet release        # writes the site to site/dist

## Using it

The first visit shows a made-up survey. "Start your own survey" clears it.

1. **Paste** a crew's readings into a notebook, one on each line, or open a text file. A note goes
   after a `#`.
2. **Declare its convention,** or confirm the one that's suggested. Set its magnetic declination,
   and whether it's in degrees or gon.
3. **Review** the readings that could tilt two ways, and the lines that can't be read.
4. **Add stretches,** if the drive curves or its rock changes (see below).
5. **Set the tunnel's heading,** or the chosen stretch's, by typing it or by dragging the arrow on the
   plot.
6. **Copy or download** the table of families, and the table of all the readings.

| Convention | One plane, as it's written |
|-|-|
| Dip direction / dip (Clar) | `135/60` |
| Dip / dip direction | `60/135` |
| Strike / dip, to the right (US right-hand rule) | `045/60` |
| Strike / dip, to the left (British rule) | `225/60` |
| Strike / dip and side | `N45E 60SE`, `045/60SE`, `N225 60S` |

The page's Guide explains the plot and each figure.

In the readings, **Ctrl+Z and Ctrl+Shift+Z** (or Ctrl+Y) go through the texts that this notebook has
had since the page was loaded, and change nothing else. A burst of typing is one step, and so is a
paste, or a button that rewrites a line. The Undo button covers the whole survey, and to it, a press of
those keys is one more change.

### Two crowds, or one?

Each family is tried as two. **It's parted if the two averages are at least the reach apart, each has
at least 10 readings, and they're more than 3.5 + 10/n spreads apart,** where n is the smaller one's
count. A spread is the root mean square of the readings' angles from their own average, along the line
between the two, with both crowds counting alike. The halves of an even band are 3.46 spreads apart, so
it takes a thin band between them to pass. Crowds that the search already finds apart needn't pass.

No rule can always tell. It loses a set when neighbors are loose, close, seldom measured or very
unequal, and that set then has no rating. These are made-up Fisher sets, 500 surveys to a row, with
the sliders as they come:

| Readings in the two sets | Apart | K | Each has a family within 5° |
|-|-|-|-|
| 200 and 100, or 50 and 50 | 30° | 60 | 99% |
| 25 and 25 | 30° | 60 | 88% |
| 12 and 12 | 30° | 60 | 65% |
| 200 and 40 | 30° | 60 | 56% |
| 200 and 10 | 30° | 60 | 6% |
| 200 and 100 | 25° | 60 | 76% |
| 200 and 100 | 30° | 40 | 82% |
| 200 and 100 | 30° | 30 | 33% |

And one set can come out as two, if it's loose and seldom measured. Of 1,000 lone sets, this many had
two families that each held over a fifth of the readings:

| K | 20 readings | 50 readings | 200 readings |
|-|-|-|-|
| 60 | 0 | 0 | 0 |
| 30 | 7 | 10 | 0 |
| 20 | 119 | 47 | 0 |
| 15 | 301 | 137 | 2 |

### The smallest family

As readings pile up, a few strays are enough to pass for a family. So beside "Smallest family", which
is a count, there's **"Smallest share"**, in whole percents from 0 to 25. It's a share of the accepted
readings, from every notebook and with the unassigned ones. Held, unreadable and waiting lines don't
count. A family takes that many readings, rounded up, or the "Smallest family", whichever is more, and
the page says what that comes to under the sliders.

**A high share can hide a real family that was seldom measured,** such as one that runs along the
tunnel. Its readings are then unassigned, or go to a family that reaches them, and it has no rating.
Two crowds that are each too small may make one family between them, at a plane that nobody measured.

The share is saved, and Undo covers it. It's 0% in a new survey, in the example, and in a survey that
was saved before there was a share.

### Along the drive

A **mark** is a line that gives the chainage of its notebook's readings, down to the next mark. It
isn't a reading, and isn't counted.

| Line | The chainage of the readings under it |
|-|-|
| `@ 1240`, `@ 1+240`, `@1+244,5 m # after blast` | Meters, or kilometers plus three digits. It's below 100 km, with up to two decimals after a point or a comma |
| `@ ?` | None, as above the first mark |
| Any other that begins with `@`, such as `@ 1.250` | None. The line is unreadable, and Review doesn't offer to leave it out |

A **stretch** has a From, a To and its own heading. It has every notebook's readings from its From
up to, but not including, its To. There may be gaps between stretches. An overlap, or a To that isn't
beyond its From, is refused with a reason. All other readings are **Elsewhere**, which works like a
last stretch at the survey's heading, and is shown only if it has readings.

Each stretch is grouped on its own, with the survey's three sliders, so the rules about families below
hold within each stretch. The share is of that stretch's accepted readings, and the number under the
sliders is the chosen stretch's. A survey with no stretches is grouped as a whole.

**Families are named** stretch by stretch, up the chainage. One takes the name and color of a family
from any earlier stretch, if its average is closer than the reach to the latest average under that
name, between poles and before rounding. The closest pairs go first, and a name is used once in a
stretch. A tie goes to the lower name, and then to the family that would be numbered first. The
others take the next unused numbers, from the largest down.

The **chart** shows the stretches to scale, with each family's rating in each, and each one's worst.
Choose a stretch there, by a click or the arrow keys, or from the list above it. The buttons beside
that list change or remove it, and Undo covers both. The plot, the cards and the heading are those
of the stretch that's chosen. Review, the count bar, the suggestions and both tables cover the whole
survey.

## The rules that it keeps

*Proved* means that the compiler has shown it for every input. *Only tested* means that it held in the
cases that were tried. Some gaps are shared by several rules, and are under "Where the proofs stop".
The largest is that **nothing proves that a real family is found.**

**Equivalent notations give the same plane.** Angles are exact hundredths of a degree.
- *Proved:* each reading comes from a line of its own, and is read by its own notebook's convention,
  unit, letter O and declination. If a line can be read, its two numbers are taken in the
  convention's order, gon become degrees, and a quadrant bearing turns the right way. From there,
  crews who measure one fracture get the very same plane by true north, in all five conventions and
  at any declination. An upright plane is the same from both sides.
- *Only tested:* which lines are refused as unreadable.

**A reading with two possible tilt directions is held for review.**
- *Proved* of a line that has no decision yet: under "Strike / dip and side", a plane that's neither
  flat nor upright is held exactly when no letters pick one of its sides. Both are then offered, by
  true north. In any convention, such a plane is never accepted against its letters or its notebook's
  rule, and either choice for a held one gives the plane that dips that way.
- *Proved:* no line is accepted until its notebook has a convention.
- *Only tested:* writing a decision into its line and reading it back, and the suggestions.

**A decision never gives a plane that its line doesn't offer without it,** under the notebook's
present settings. That's either of the two that it would be held with, or the one that it would be
accepted as. Where it would give any other, the line is unreadable, and Review has a button that
removes the decision and keeps the rest. Changing the convention never rewrites a line, so changing
it back puts the decision in force again.
- *Proved:* an accepted plane is one of those on offer. A line isn't refused for a decision that points
  to the plane that it gives anyway. A decision that picks neither side of a tilted strike leaves it
  held.
- *Only tested:* that a decision for any other plane makes its line unreadable, and isn't ignored;
  what Review shows; removing a decision and undoing that; and that a change of convention leaves
  the text alone.

**A reading's chainage comes only from the nearest `@` line above it in its own notebook,** and never
changes its plane.
- *Proved:* a reading's chainage is what the nearest such line gives, and is none if there's no such
  line, or it's `@ ?` or unreadable. Its plane depends on no other line.
- *Only tested:* which lines are marks, what number a mark has, and what Review shows for a bad one.

**Every reading is in exactly one stretch or Elsewhere.**
- *Proved:* stretches are in order, and none is empty or overlaps another. Adding or changing one is
  refused exactly when it would break that, and then changes nothing. Turning or removing one leaves
  the others alone.
- *Proved:* each reading is in the one stretch that has its chainage, or else in Elsewhere, and
  Elsewhere is left out only if it's empty. A reading's row has its chainage and its stretch.
- *Only tested:* the form and its reasons, Undo, saving, and that the page turns the chosen stretch.

**A stretch's families have exactly the members, figures and ratings that a survey of just its
readings gives at its heading.** Only their names depend on other stretches.
- *Proved:* its families' members, averages, scatter and K, and its unassigned list, are those that
  its readings give alone. Each row of the families' table is one of a stretch's families, rated at
  the heading that's given for that stretch. "Worst" is the worst of the ratings that it's given.
- *Only tested:* that each stretch is given its own heading and its own ratings, that no family is
  missing from the table, the chart, and the count bar's sums.

**A family keeps one name along the drive.**
- *Proved:* no name is used twice in a stretch, and the first stretch's families are F1, F2 and so on.
- *Proved* of naming one stretch: a family takes an old name only if it's within reach of the latest
  average under that name, and a new one only if all such names are taken. New names are the next
  unused numbers, in order.
- *Only tested,* against a model in whole degrees: that the closest pairs go first, and the ties. That
  each stretch is named from the ones before it is tested on examples.

**Every accepted reading belongs to one family or the unassigned list.**
- *Proved:* every line of every notebook is counted once, unless it's blank, a note or a good mark.
  Each accepted reading is listed exactly once, in its own stretch, and one that's held, unreadable or
  waiting is in no list. Its row in the table of readings has its own dip direction and dip, and the
  name of the family that lists it.
- *Proved:* a reading is in the nearest of its stretch's families that reaches it, and is unassigned
  only if none does. The same planes in any order give the very same averages.

**A family has at least the smallest size, and its average is that of its own readings.**
- *Checked on every call:* the search goes on until both hold, and drops a family for which they
  don't.
- *Proved:* every family that's left is large enough, and has its members' average to within a
  billionth of a degree, before rounding. Families are listed from the largest, and a family's row
  has its count and its average. The search always ends, and never crashes.

**No family has fewer readings than either slider asks for,** and the share never changes a plane.
- *Proved:* the number that a family takes in a stretch is the smallest that's enough for both
  sliders, going by that stretch's accepted readings. The grouping is exactly the one that a "Smallest
  family" of that number gives with no share, and no family has fewer. At 0%, the number is the
  "Smallest family".
- *Only tested:* the slider, that it leaves the planes alone, the number on the page, Undo, saving,
  older saves, and that 5% leaves just the three real families of made-up surveys with 15% strays.

**Raising either slider takes away only the families that then have too few.** The families are found
without regard to size, and then the smallest go, until all that are left have enough. The others may
take in the readings that were freed.
- *Only tested,* on generated surveys: that nothing changes until a family has too few, and that each
  family with enough then still has one of its own, with most of its readings.
- *The exception:* a family has to take in the freed readings that it reaches, and that moves its
  average. It can then lose its far edge and have too few itself, or come within reach of a neighbor and
  be joined to it. That happened in 1 of 3,000 made-up surveys, each tried at six sizes from 2 to 30.

**No two families' averages are closer to each other than the family's reach,** within a stretch and
at any setting. The angle is between their poles, before rounding, so steep planes that lean
opposite ways count as close.
- *Checked on every call:* any two that are closer are joined.
- *Proved:* the families that are left are at least that far apart, to within a billionth of a degree.

**A lone crowd is never one family that lacks some of its readings.** That's a crowd that's all within
the reach of its own average, with no other reading within twice the reach of any of its own.
- *Only tested,* on generated crowds at every reach, that it's one whole family or else is cut in two
  or more, so long as it has enough readings.

**Two well-measured crowds with a thin band between them are two families,** and one loose crowd is one.
- *Only tested,* on generated pairs and rows of crowds, on small crowds beside large ones, and on
  surveys of up to 14,000 readings.
- *Known to fail* both ways, as "Two crowds, or one?" says.

**Nearly vertical planes that lean opposite ways can share a family.**
- *Only tested,* at each whole degree of the compass, since grouping uses floating-point numbers.

**No family with an average dip of 85° or more is rated better than "Fair".** That's its dip as the
table shows it, to a tenth of a degree. If it crosses the tunnel, it's "Upright, across the tunnel"
and "Fair", from either portal.
- *Proved* for every plane and heading: from 85°, a plane is upright and "Fair" if its strike is at
  least 45° from the heading, and otherwise runs along the tunnel and is "Very unfavorable". No
  other plane is upright. No row of the table has such a dip and a rating better than "Fair".
- *Only tested:* the words on the card, in the row and in the exported table.

**Undo and redo never give a notebook a text that it didn't have.** Each step is a whole text or a whole
survey, and the browser's own undo is kept out of the readings. Starting over, or a change in another
tab, ends a notebook's steps.
- *Only tested,* on generated sessions and after each button that rewrites a line.

**No stretch goes unless you chose to remove it.** A double click removes just the chosen one, and the
keys in the readings never undo a stretch.
- *Only tested.*

### Where the proofs stop

- The proofs are about the families that were found, and would all hold if none were. A set that's
  missed has no rating, so a stretch's "Worst" can look better than its rock. If you see a knot of
  unassigned dots, try a narrower reach and a lower share.
- The proofs start from a line's numbers, letters and decision. Finding those in its text is *only
  tested,* which includes decimal commas, notes, and which compass point a side's letters name.
- The proofs about families use the code's own floating-point geometry, which is *only tested:* a
  plane's pole, the angle between two poles, the reach's cosine, averaging poles, and rounding an
  average to a tenth of a degree.
- The tables' strikes, the scatter, Fisher's K, the angles to the tunnel and the ratings of dips under
  85° are *only tested,* against formulas or answers that were worked out by hand.
- Reading the notebooks, grouping the readings and making the tables' rows are proved one by one. That
  the page hands each result to the next step, that no two notebooks share an id, and all that it
  saves, draws or exports are *only tested.*
- The ranges of the heading, a declination and the three sliders are *checked as the page runs,* when
  they're entered or loaded.

## What it decides where the brief is silent

- Letters pick a side if they point less than 67.5° from it. Upright and flat planes need no side.
- A comma can be a decimal mark if it has one digit after it. It is one if the line would otherwise
  have too many numbers, or has a tab, slash, semicolon or quotation mark. A line that uses commas
  both ways, as `135,60,5` does, isn't read unless the separating one has a space or a quotation
  mark beside it.
- O is east in German and west in French and Italian, so a line with an O isn't read until its
  notebook says which.
- A decision is written into its line, as `[dips SE]`, and is read in place of the crew's letters. So
  as a dip direction, `135/60 NE [dips N]` would be 315/60, which isn't on offer, and is unreadable.
  A line that's left out becomes a note.
- A decision that picks neither side of a strike holds its line between both, even where the rule or
  the letters give just one, as with `045/60 [dips NE]` under the right-hand rule. The other side's
  button is then disabled, since choosing it would make the line unreadable.
- A line that begins with `@` is judged even before its notebook has a convention. One that can't be
  read is counted as unreadable, and has a row in the table, with no chainage. Any line that's
  counted is enough to show Elsewhere, even if it's held, unreadable or waiting.
- A suggestion goes by the families of every stretch, whatever its own readings' chainages. Its rings
  and the held readings are plotted in their own stretch.
- A family that's exactly the reach from a name's latest average doesn't take it. Angles within a
  billionth of a degree are a tie. Within a stretch, cards and rows go from the largest family down.
- Which stretch is chosen isn't saved. The exported tables have their Chainage and Stretch last.
- The chart is wide enough for its shortest stretch to be read, and scrolls. "Fit the whole drive"
  shows all of it at once. A narrow stretch has signs from `++` to `−−` in place of words.
- Families are found by mean shift on the poles, and are numbered from the largest, so an edit can
  renumber them, in later stretches too. Scatter is the root mean square angle from the average.
- A tight crowd among the unassigned readings starts a family too, if it would be at least two
  thirds of that family, or all of it if the crowd has under five readings.
- Where two families settle nearest to the same peak of the poles, the smaller is dropped, unless
  they pass as two crowds. That keeps a few strays from sliding into a loose set and cutting it.
- Two families that settle closer than the reach are joined, and the readings are shared out again.
  Any that are then beyond the reach of every average are unassigned. Rarely, that's most of two
  tiny families on the fringe of a larger one. Strays may form a small family of their own, and
  averages that are exactly the reach apart aren't joined.
- A reading that's exactly the reach from an average is out of its reach. Rounding decides where one
  goes if it's exactly halfway between two averages.
- Where several groupings keep the rules, the one that's found can depend on where north is. So in
  about one survey in 200, a change of declination alone regroups some readings, which can change a
  rating from the worst to the best.
- From 1,000 readings up, the search starts from an even sample, and then from any reading that's
  beyond the reach of every start so far. A family whose average is still moving after 10,000 rounds
  is dropped, and its readings are shared out again. No survey that was tried has come to that.
- The tunnel is level, and its heading is from true north. Ratings are Bieniawski's (1989), by
  orientation alone.
- Counts aren't weighted for the bias of measuring along a tunnel.
- Everything is worked out again at each key. With 3,000 readings, that took about 0.15 s, in 30
  stretches or in none. A file of over 100 kB is refused.

## Limits

- A small crowd in the fringe of a far larger one may stay unassigned, as 10 readings do that are 30°
  from a set of 200 with a K of 40. Each reading goes to the nearest average, so a family there would
  slide into the large one. A reach of 10° finds that crowd five times in six.
- A set that only just has enough readings within one reach can be missed. Of lone sets of six with a K
  of 30, 15% have no family of five, though in at least a third of those one would fit.
- The search is slower at a narrow reach. At 5°, a change took 0.4 s at 3,000 readings, and up to 5 s
  at 14,000.
- The plot can write one family's name on another's dots, or hide one name under another. The cards and
  the tables are right.
- A share can make a stretch look safe, by hiding its worst family. Only the Guide warns of that, and
  the exported tables don't give the sliders' settings.
- Elsewhere is rated at the survey's heading, which is 0° until you choose Elsewhere and set it.
- Readings that are pasted over the example's get its declination, and mix with its made-up ones.
- A file that's opened twice is counted twice, with no warning.
- A spreadsheet's row with no dip, such as `140,50;`, is read as 140/50. A mark in quotation marks is an
  unreadable reading, so the readings under it keep the mark before.
- The heading and the declination refuse a decimal comma. A slip on the plot's arrow can turn the tunnel
  by a few degrees. A drag of a slider with a pause in it is several steps to undo.
- In the readings, Redo on the browser's own menu does nothing, so use the keys.
- Ctrl+Z in a notebook's name does nothing once the Undo button has changed that name.
- A notebook declares no decimal mark, so each line is judged alone. A bare `135,5` is 135/05, even
  among lines such as `140,5/60`, and `135,25/60,75` can't be read.
- In a window from about 770 to 980 pixels wide, the example's families table scrolls sideways.
- There are eight colors, so F9 has F1's.
- The chart stops growing at about 64,000 pixels. If a stretch is under a thousandth of the drive, it
  may be too narrow to read there, but it can still be chosen from the list or by the keys.
- The "Example data" mark goes when each of the example's notebooks has been edited or removed, and
  the exported tables never have it.

## The code

In site/src, rules/ has the rules and their claims, drawing/ has the geometry of the pictures, and
views/ has the markup. saved.stet keeps the survey, its Undo and each notebook's texts, and state.stet derives the rest.
A rule that spans several calls is in a file such as rules/families_proofs.stet. The prover writes
proofs/, at the top, to save itself a long search.

It uses Stet's look, data_table, code_view, undo, uploads, icons, dialog, toasts, tabs, tooltips and
shortcuts. These parts might have fitted, and were left:
- extra/zoomable, since the whole net has to be seen at once, and dragging on it turns the tunnel.
  The chart has to grow along the chainage alone, and keep its words the same size.
- widgets/tabs for the chart, since its columns are placed to scale, with gaps. They're radio buttons.
  Nor is it a data_table, whose columns are fields and are at least 48 pixels wide.
- extra/panes, since the page scrolls past a plot that stays in view, and panes fill a fixed frame.
- widgets/menus, since there are few enough buttons to show them all, and the selects are plain text.
