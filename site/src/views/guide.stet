// Explains the notations, and how each figure is worked out.
import icons { Icon }
import widgets/dialog
import ../rules/angles { angle_text }
import ../rules/notation { Convention }
import ../rules/tunnel { upright_dip }
import ../rules/two_crowds { well_measured }
import ../wording { convention_name, convention_sample }

// Other ways in which the guide's one plane can be written.
table other_samples(convention: Convention) -> List<Text> {
  :direction_dip => ["135, 60", "135-60 SE"]
  :dip_direction => ["60 S45E"]
  :right_hand    => ["N45E 60"]
  :left_hand     => ["S45W 60"]
  :lettered      => ["045/60SE", "N225 60S"]
}

const mark_samples: List<Text> = ["@ 1244.5", "@ 1+244.5", "@ 1+244,5 m # after blast"]

pub view Guide(on.close) {
  <dialog.Sheet side={:right} class="guide" aria-labelledby="guide" on.close={on.close()}>
    <header>
      <h2 id="guide">"How it works"</h2>
      <button class="ghost icon" aria-label="Close" on.click={on.close()}>
        <Icon name={icons.x}/>
      </button>
    </header>
    <h3>"1. Read"</h3>
    <p>
      "Put one reading on each line, and any note after a #. Tab types a tab there, so press Escape first to move on. The readings below all mean the same plane, which dips 60° toward the south-east."
    </p>
    <dl>
      for convention in Convention.all {
        <dt>{convention_name(convention)}</dt>
        <dd>
          <code>{convention_sample(convention)}</code>
          for sample in other_samples(convention) { <code>{sample}</code> }
        </dd>
      }
    </dl>
    <p>
      "“To the right” means that the plane dips to your right as you look along the strike. If a reading could tilt two ways, it's held until you choose one. Your choice is written into its line, as in "
      <code>"[dips SE]"</code>
      ". It can only pick a plane that the line offers without it. If it doesn't fit the notebook's convention, the line can't be read until you remove the decision in Review, or change the convention."
    </p>
    <h3>"2. Correct north"</h3>
    <p>
      "A notebook's declination is added to each of its bearings. It's in degrees, even if the compass is in gon, and is negative where the needle points west of true north."
    </p>
    <h3>"3. Group"</h3>
    <p>
      "Each dot is a pole, which is the line at right angles to a fracture, on an equal-area net of the lower hemisphere. Flat fractures plot in the middle, and steep ones near the rim, opposite the way that they dip."
    </p>
    <p>
      "A family is a crowd of poles that are all within its reach of their average, and no two families' averages are closer than that. A family that's nearly upright shows on both sides of the rim. Scatter is the root mean square of the poles' angles from the average, and Fisher's K is larger for a tighter family. Poles beyond the reach aren't counted, so a narrow reach makes a family look tighter."
    </p>
    <p>
      "Two neighboring crowds are two families if their averages are at least the reach apart, each has {well_measured} readings or more, and the band between them is thin. No search can always tell two crowds from one. Neighbors that are loose, seldom measured or very unequal may come out as one family, and the other set then has no rating. One loose set may come out as two. So look at the plot, and if you see two knots in a family, or a knot of unassigned dots, try a narrower reach."
    </p>
    <p>
      "As readings pile up, a few strays are enough to pass for a family. “Smallest share” is a share of the accepted readings, from every notebook and with the unassigned ones. Held, unreadable and waiting lines don't count. A family takes that many readings, rounded up, or the “Smallest family”, whichever is more. A high share can hide a real family that was seldom measured, so lower it if you see a knot of unassigned dots."
    </p>
    <h3>"4. Meet the tunnel"</h3>
    <p>
      "The angle to the axis is the true angle between the tunnel and a family's average plane: 90° cuts straight across, and 0° runs along it. “Strike to heading” is the angle that you'd measure on a map."
    </p>
    <p>
      "Ratings follow Bieniawski's table (1989), where a strike within 45° of the heading runs along the tunnel. A family that crosses it with an average dip of {angle_text(upright_dip)}° or more is upright, and is rated Fair from either portal. Ratings go by orientation alone, and are no design for support."
    </p>
    <h3>"5. Follow the drive"</h3>
    <p>
      "A mark is a line that gives the chainage of its notebook's readings, down to the next mark. Write it in meters, or as kilometers plus three digits, below 100 km and with up to two decimals. An m and a note may follow."
    </p>
    <p class="samples">
      for sample in mark_samples { <code>{sample}</code> }
    </p>
    <p>
      "Readings have no chainage above the first mark, under "
      <code>"@ ?"</code>
      ", or under any other line that begins with @, which goes to Review until you mend it."
    </p>
    <p>
      "A stretch has its own heading, and every notebook's readings from its From up to, but not including, its To. There may be gaps between stretches, but no overlaps. All other readings are Elsewhere, which works like a last stretch, at the survey's heading. Each stretch is grouped on its own, with the same three sliders, and the smallest share is of its own accepted readings."
    </p>
    <p>
      "Families are named up the chainage. One takes the name and color of a family from an earlier stretch if its average is closer than the reach to the latest average under that name, so a name can drift with the rock. The closest pairs go first, a name is used once in a stretch, and the other families get new numbers, from the largest down."
    </p>
    <p>
      "The chart shows the stretches to scale, with each family's rating and the worst of them. Choose a stretch there, by a click or the arrow keys, or from the list above it. The plot, the cards and the heading are then that stretch's. Review, the count bar, the suggestions and both tables always cover the whole survey."
    </p>
    <p class="muted">"Your survey is saved in this browser, and is never sent anywhere."</p>
  </dialog.Sheet>
}
