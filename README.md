# Fracture Sets

Tunnel crews write down the direction and tilt of rock fractures in several notations that don't
agree. This web page turns their readings into one table of planes. It groups those into fracture
families on a circular plot, and rates how each family meets the tunnel. It has no server, and your
survey is saved in your browser.

## Start it

It's written in Stet, whose pages are experimental, and it has been tried only in Chromium. With
Node 22.15 or later, run this and open http://127.0.0.1:8080:

    stet run --watch

## Try an example

Here two crews have measured the same rock, in a tunnel that heads toward 105°.

1. The first visit shows a made-up survey. Click "Start your own survey" to clear it.
2. Set "Tunnel heading" to 105.
3. In the first notebook, choose "Dip direction / dip", set "Declination" to 2, and paste these
   lines:

   ```
   133/50
   133/60
   133/70
   043/88
   223/88
   043/90
   ```

4. Click "New notebook", choose "Strike / dip and side", and paste these:

   ```
   N45E 55SE
   N45E 60SE
   S45W 60SE
   N45W 86NE
   N45W 86SW
   N45E 65
   ```

5. The last line doesn't say which way it dips, so it's held in Review. Click "Dips SE" there.

The table of families now has these figures, among others. You can copy or download it, and the
table of all the readings too.

| Family | Count | Dip direction | Dip | Scatter | Angle to axis | Rating |
|-|-|-|-|-|-|-|
| F1 | 7 | 135.0° | 60.0° | ± 6.0° | 48.6° | Very favorable |
| F2 | 5 | 045.0° | 90.0° | ± 2.8° | 30.0° | Very unfavorable |

Your own survey goes the same way. Your choice in Review is called a *decision*. Each dot on the
plot is a *pole*, the line at right angles to a fracture. A family is a crowd of poles within one
angle of their average, and that angle is its *reach*. Three sliders set the reach and how many
readings a family takes, as a count and as a *share* of them all. If the drive curves or its rock
changes, give the readings their *chainage*, or distance along the drive, by a *mark* such as
`@ 1240`. Then divide the drive into *stretches*. Readings that are in none are *Elsewhere*. The
page's Guide explains each figure.

## What is proved, and what is only tested

*Proved* means that the compiler has shown it for every input. *Only tested* means that it held in
the cases that were tried.

**Nothing proves that a real family is found.** The proofs are about the families that were found,
and would all hold if none were. A set that's missed has no rating, so a stretch can look better
than its rock. If you see a knot of unassigned dots, try a narrower reach and a lower share.

### What is proved

- **Equivalent notations give the same plane.** Each reading comes from a line of its own, and is
  read by its own notebook's convention, unit, letter O and declination. Its two numbers are taken
  in the convention's order, gon become degrees, and a quadrant bearing turns the right way. Crews
  who measure one fracture then get the very same plane by true north, and an upright plane is the
  same from both sides. No line is accepted until its notebook has a convention.
- **A reading with two possible tilt directions is held for review.** Under "Strike / dip and side",
  an undecided plane that's neither flat nor upright is held exactly when no letters pick one of its
  sides, and both are offered by true north. In any convention, such a plane is never accepted
  against its letters or its notebook's rule, and either choice for a held one gives the plane that
  dips that way.
- **A decision never gives a plane that its line doesn't offer without it,** under the notebook's
  present settings. A line isn't refused for a decision that points to the plane that it gives
  anyway, and a decision that picks neither side of a tilted strike leaves it held.
- **A reading's chainage comes only from the nearest `@` line above it in its own notebook.** Its
  plane depends on no other line.
- **Every reading is in exactly one stretch or Elsewhere.** Stretches are in order, and none is
  empty or overlaps another. Adding or changing one is refused exactly when it would break that, and
  then changes nothing. Turning or removing one leaves the others alone.
- **Every accepted reading is in one family or is unassigned.** It's in the nearest of its stretch's
  families that reaches it, and is unassigned only if none does. Every line is counted once, unless
  it's blank, a note or a good mark, and one that's held, unreadable or waiting is in no list. A
  reading's row has its own plane, chainage and stretch, and the name of the family that lists it.
- **A stretch is grouped as a survey of just its readings would be.** Only its families' names
  depend on other stretches, and the same planes in any order give the very same averages. A
  family's row has its count and its average, and its rating at the heading that's given for its
  stretch. "Worst" is the worst of the ratings that it's given.
- **No family has fewer readings than either slider asks for.** The number that a family takes is
  the smallest that's enough for both, and the grouping is exactly the one that a "Smallest family"
  of that number gives at a share of 0%.
- **A family's average is that of its own readings, and no two in a stretch are closer than the
  reach.** Both hold to a billionth of a degree, between poles and before rounding. These and the
  smallest size are *checked on every call:* the search drops or joins families until they hold. It
  always ends, never crashes, and lists the families from the largest.
- **No name is used twice in a stretch,** and the first stretch's families are F1, F2 and so on. In
  naming one stretch, a family takes an old name only from within reach of the latest average under
  that name, and a new one only if all such names are taken. New names are the next unused numbers.
- **No family that dips 85° or more is rated better than "Fair".** That's its dip as the table shows
  it. If its strike is at least 45° from the heading, it's "Upright, across the tunnel" and "Fair",
  from either portal. Otherwise it runs along the tunnel, and is "Very unfavorable". No other is
  upright.

### What is only tested

These rules have no proof.

- **Nearly vertical planes that lean opposite ways can share a family.** That's tested at each whole
  degree of the compass.
- **A lone crowd is never one family that lacks some of its readings.** That's a crowd that's all
  within reach of its own average, with no other reading within twice the reach of any of its own.
  If it has enough readings, it's one whole family, or else is cut in two or more.
- **Two well-measured crowds with a thin band between them are two families,** and one loose crowd
  is one. This is tested on generated surveys of up to 14,000 readings, and is known to fail both
  ways (see Limits).
- **Raising "Smallest family" or "Smallest share" takes away only the families that then have too
  few.** The others may take in the readings that were freed. Limits has a rare exception.
- **Undo and redo never give a notebook a text that it didn't have.**
- **No stretch goes unless you chose to remove it.** A double click removes just the chosen one.

The proofs also stop short of these jobs.

- They start from a line's numbers, letters and decision. Finding those in its text is only tested,
  and so is reading a mark, refusing a line, and writing or removing a decision. So are the
  suggestions, and that a decision that doesn't fit is refused and not just ignored.
- They use the code's own floating-point geometry for poles, angles, the reach and averages. That's
  tested against formulas or answers worked out by hand. So are the strikes, the scatter, Fisher's
  K, the angles to the tunnel, and the ratings of dips under 85°.
- That the closest pairs are named first, and the ties, are tested against a model in whole degrees.
  That each stretch is named from the ones before it is tested on examples.
- Reading the notebooks, grouping and making the tables' rows are proved one by one. That the page
  hands each result to the next step is only tested, including that each stretch gets its own
  heading and ratings, that no family is missing from the table, and that no two notebooks share an
  id. So is all that the page shows, saves, undoes or exports, and that older saves open.
- The ranges of the heading, a declination and the sliders are checked as they're entered or loaded.

## The rules in detail

### Readings

Paste one reading on each line, or open a text file of up to 100 kB. A note goes after a `#`. Each
notebook has its own magnetic declination, is in degrees or gon, and has one of these conventions,
which you declare, or confirm from a suggestion. Angles are kept as exact hundredths of a degree.

| Convention | One plane, as it's written |
|-|-|
| Dip direction / dip (Clar) | `135/60` |
| Dip / dip direction | `60/135` |
| Strike / dip, to the right (US right-hand rule) | `045/60` |
| Strike / dip, to the left (British rule) | `225/60` |
| Strike / dip and side | `N45E 60SE`, `045/60SE`, `N225 60S` |

- Letters pick a side if they point less than 67.5° from it. Upright and flat planes need no side.
- O is east in German and west in French and Italian, so a line with an O isn't read until its
  notebook says which.
- A comma can be a decimal mark if it has one digit after it. It is one if the line would otherwise
  have too many numbers, or has a tab, slash, semicolon or quotation mark. A line that uses commas
  both ways, as `135,60,5` does, isn't read unless the separating one has a space or a quotation
  mark beside it.
- Review lists the lines that are held or can't be read. A line that you leave out becomes a note.
- A decision is written into its line, as `[dips SE]`, and is read in place of the crew's letters.
  If it would give a plane that the line doesn't offer, the line is unreadable, and Review can
  remove just the decision. So it is with `135/60 NE [dips N]` as a dip direction, which would be
  315/60. Changing the convention never rewrites a line, so changing it back puts the decision in
  force again.
- Under the right-hand rule, `045/60 [dips NE]` is held between both sides, though the rule gives
  just one. A side that the rule or the letters don't offer has its button disabled.

### Chainage and stretches

A mark gives the chainage of its notebook's readings, down to the next mark. Marks are read even
before a notebook has a convention.

| Line | The chainage of the readings under it |
|-|-|
| `@ 1240`, `@ 1+240`, `@1+244,5 m # after blast` | It's in meters, or kilometers plus three digits. It's below 100 km, with up to two decimals after a point or a comma. |
| `@ ?` | They have none, as above the first mark. |
| Any other that begins with `@`, such as `@ 1.250` | They have none. The line is counted as unreadable and has a row in the table, with no chainage. Review doesn't offer to leave it out. |

A stretch has a From, a To and its own heading. It has every notebook's readings from its From up
to, but not including, its To. There may be gaps between stretches. An overlap, or a To that isn't
beyond its From, is refused with a reason. Elsewhere works like a last stretch at the survey's
heading. It's shown if it has any line that's counted, even one that's held, unreadable or waiting.
A survey with no stretches is grouped as a whole.

The chart shows the stretches to scale, with each family's rating in each, and each one's worst.
It's wide enough for its shortest stretch to be read, and scrolls, unless you choose "Fit the whole
drive". A narrow stretch has signs from `++` to `−−` in place of words.

Choose a stretch on the chart, by a click or the arrow keys, or from the list above it, whose
buttons change or remove it. That choice isn't saved. The plot, the cards, the heading and the
number under the sliders are the chosen stretch's. Review, the count bar, the suggestions and both
tables cover the whole survey, and the exported tables have their Chainage and Stretch last. A
suggestion goes by the families of every stretch, but its rings, like the held readings, are plotted
in their own stretch.

### Families

Each stretch is grouped on its own, with the survey's three sliders. A family takes the **"Smallest
family"**, which is a count, or the **"Smallest share"**, rounded up, whichever is more. The share
keeps a few strays from passing for a family as readings pile up. It's a whole percent from 0 to 25
of the stretch's accepted readings, from every notebook and with the unassigned ones, and it never
changes a plane. It's 0% in a new survey, in the example, and in one that was saved before there was
a share. In the tests, 5% leaves just the three real families of surveys with 15% strays.

Families are found without regard to size, and then the smallest go, until all that are left have
enough.

- The search climbs to the peaks of the poles by mean shift. From 1,000 readings up, it starts from
  an even sample, and then from any reading that's beyond the reach of every start so far.
- Where two families settle nearest to the same peak, the smaller is dropped, unless they pass as
  two crowds. That keeps a few strays from sliding into a loose set and cutting it.
- A tight crowd among the unassigned readings starts a family too, if it would be at least two
  thirds of that family, or all of it if the crowd has under five readings. So strays may form a
  small family.
- **Each family is tried as two crowds.** It's parted if the two averages are at least the reach
  apart, each has at least 10 readings, and they're more than 3.5 + 10/n spreads apart, where n is
  the smaller one's count. A spread is the root mean square of the readings' angles from their own
  average, along the line between the two, with both crowds counting alike. The halves of an even
  band are 3.46 spreads apart, so it takes a thin band between them to pass. Crowds that are already
  found apart needn't pass.
- Two families that settle closer than the reach are joined. After a join or a drop, the readings
  are assigned again, and any that are then out of reach are unassigned. Rarely, that's most of two
  tiny families on the fringe of a larger one.
- A family whose average is still moving after 10,000 rounds is dropped. No survey that was tried
  has come to that.
- Exactly the reach away is out of reach, whether for a reading, another family or a name. Rounding
  decides where a reading goes if it's exactly halfway between two averages.

Families are named stretch by stretch, up the chainage, and one can take the name and color of a
family from any earlier stretch. The closest pairs of a name and a family go first, and angles
within a billionth of a degree are a tie. A tie goes to the lower name, and then to the family that
would be numbered first. The others are numbered from the largest down, so an edit can renumber
them, in later stretches too. Within a stretch, cards and rows go from the largest family down.

Scatter is the root mean square angle from the average. The tunnel is level, and its heading is from
true north. Type the heading, or drag the arrow on the plot. Ratings are Bieniawski's (1989), by
orientation alone.

### Undo

The Undo button covers the whole survey, with its stretches and sliders. In the readings, Ctrl+Z and
Ctrl+Shift+Z (or Ctrl+Y) go through the whole texts that this notebook has had since the page was
loaded, in place of the browser's own undo, and change nothing else. A burst of typing is one step,
and so is a paste, or a button that rewrites a line. To the Undo button, a press of those keys is
one more change. Starting over, or a change in another tab, ends a notebook's steps.

## Limits

### Families that are missed or wrong

No rule can always tell two crowds from one. A set is lost when neighbors are loose, close, seldom
measured or very unequal. These are made-up Fisher sets, where a larger K is tighter, with 500
surveys to a row and the sliders as they come:

| Readings in the two sets | Apart | K | Each has a family within 5° |
|-|-|-|-|
| 200 and 100, or 50 and 50 | 30° | 60 | 99% |
| 25 and 25 | 30° | 60 | 88% |
| 12 and 12 | 30° | 60 | 65% |
| 200 and 40 | 30° | 60 | 56% |
| 200 and 10 | 30° | 60 | 6% |
| 200 and 100 | 25° | 60 | 76% |
| 200 and 100 | 30° | 40 | 82% |
| 200 and 100 | 30° | 30 | 33% |

One set can also come out as two, if it's loose and seldom measured. Of 1,000 lone sets, this many
had two families that each held over a fifth of the readings:

| K | 20 readings | 50 readings | 200 readings |
|-|-|-|-|
| 60 | 0 | 0 | 0 |
| 30 | 7 | 10 | 0 |
| 20 | 119 | 47 | 0 |
| 15 | 301 | 137 | 2 |

- A small crowd in the fringe of a far larger one may stay unassigned, since a family there would
  slide into the large one. That happens to 10 readings that are 30° from a set of 200 with a K of
  40. A reach of 10° finds that crowd five times in six.
- A set that only just has enough readings within one reach can be missed. Of lone sets of six with
  a K of 30, 15% have no family of five, though in at least a third of those one would fit.
- A high share can make a stretch look safe, by hiding a real family that was seldom measured, such
  as one that runs along the tunnel. Two crowds that are each too small may also make one family
  between them, at a plane that nobody measured. Only the Guide warns of a high share, and the
  exported tables don't give the sliders' settings.
- When a slider is raised, the freed readings that a family takes in move its average. It can then
  lose its far edge and have too few itself, or be joined to a neighbor. That happened in 1 of 3,000
  made-up surveys, each tried at six sizes from 2 to 30.
- Where several groupings keep the rules, the one that's found can depend on where north is. In
  about one survey in 200, a change of declination alone regroups some readings, which can change a
  rating from the worst to the best.
- Counts aren't weighted for the bias of measuring along a tunnel.

### What you enter

- Elsewhere is rated at the survey's heading, which is 0° until you choose Elsewhere and set it.
- Readings that are pasted over the example's get its declination, and mix with its made-up ones.
  The "Example data" mark goes when each of the example's notebooks has been edited or removed, and
  the exported tables never have it.
- A file that's opened twice is counted twice, with no warning.
- Each line's commas are judged alone. A bare `135,5` is 135/05, even among lines such as
  `140,5/60`, and `135,25/60,75` can't be read. A spreadsheet's row with no dip, such as `140,50;`,
  is read as 140/50.
- A mark in quotation marks, or after a zero-width space, is an unreadable reading, so the readings
  under it keep the mark before.
- The heading and the declination refuse a decimal comma.
- A slip on the plot's arrow can turn the tunnel by a few degrees.
- A drag of a slider with a pause in it is several steps to undo.
- In the readings, Redo on the browser's own menu does nothing, so use the keys.
- Ctrl+Z in a notebook's name does nothing once the Undo button has changed that name.

### What you see

- The plot can write one family's name on another's dots, or hide one name under another. The cards
  and the tables are right.
- There are eight colors, so F9 has F1's.
- In a window from about 770 to 980 pixels wide, the example's families table scrolls sideways.
- The chart stops growing at about 64,000 pixels. A stretch that's under a thousandth of the drive
  may be too narrow to read there, but it can still be chosen from the list or by the keys.
- Everything is worked out again at each key. With 3,000 readings, that took about 0.15 s, in 30
  stretches or in none. At a reach of 5°, it took 0.4 s, and up to 5 s with 14,000 readings.

## The code

    stet test       # runs the tests, for which it needs Chromium
    stet prove      # proves the claims
    stet release    # writes the site to site/dist

In site/src, rules/ has the rules and their claims, drawing/ has the geometry of the pictures, and
views/ has the markup. saved.stet keeps the survey and its history, and state.stet derives the rest
and makes the views' changes. A rule that spans several calls is in a file such as
rules/sections_proofs.stet. The prover writes proofs/, at the top, to save itself a long search.

To follow the grouping, start at `divide` in rules/sections.stet, which works out what a family
takes in each stretch. It calls families.stet, which gets its averages from the search in
clustering.stet. There, starts.stet and two_crowds.stet only guess, and the proofs rest on
settling.stet and cones.stet. The tests share helpers.tests, and rules/made_up.tests makes up their
surveys.

It uses Stet's look, data_table, code_view, undo, uploads, icons, dialog, toasts, tabs, tooltips and
shortcuts. These parts might have fitted, and were left:

- extra/zoomable was left since the whole net has to be seen at once, and dragging on it turns the
  tunnel. The chart has to grow along the chainage alone, and keep its words the same size.
- The chart's columns are radio buttons and not widgets/tabs, since they're placed to scale, with
  gaps. Nor is it a data_table, whose columns are fields and are at least 48 pixels wide.
- extra/panes fills a fixed frame, whereas this page scrolls past a plot that stays in view.
- widgets/menus isn't needed, since there are few enough buttons to show them all, and the selects
  are plain text.
