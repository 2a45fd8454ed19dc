// A card for each family, which shows how it meets the tunnel.
import ../drawing/cutaway { Strip }
import ../drawing/points { points_text }
import ../rules/angles { azimuth_text }
import ../rules/families { Family }
import ../rules/plane { Plane }
import ../rules/tunnel { meet }
import ../state
import ./chosen_name { ChosenName }
import ./colors { color_of }
import ./family_tag { FamilyTag }
import ./rating_badge { RatingBadge }

const far_strips: List<Strip> = cutaway.far_strips()
const ribs: List<Text> = [-0.5, 0.0, 0.5].map(along => points_text(cutaway.ring(along)))
const edges: List<Text> = cutaway.edges().map(edge => points_text(edge))

pub view Meetings() {
  <section class="panel" id="meetings" aria-labelledby="meetings-title">
    <header>
      <h2 id="meetings-title">"How each family meets the tunnel" <ChosenName/></h2>
      <span class="muted">"Driving toward {azimuth_text(state.heading)}°"</span>
    </header>
    if state.chosen.grouping.families.is_empty() {
      <p class="muted">
        "There are no families yet. One takes {state.chosen.least_size} readings within {state.settings.reach}° of their average."
      </p>
    }
    <div class="cards">
      for family in state.chosen.grouping.families { <Card family={family}/> }
    </div>
  </section>
}

view Card(family: Family) {
  live meeting = meet(family.summary.average, state.heading)

  <article
    class="color-{color_of(family.number)}"
    on.pointerenter={state.spotlight(family.number)}
    on.pointerleave={state.spotlight(none)}
  >
    <h3>
      <FamilyTag number={family.number}/>
      <span class="average">{family.summary.average.label()}</span>
      <small>"± {family.summary.scatter.to_fixed(1)}° · {family.members.size} readings"</small>
    </h3>
    <Cutaway plane={family.summary.average}/>
    <footer>
      <p>
        <strong>"{@meeting.angle.to_fixed(1)}°"</strong>
        " to the axis"
        <small>{@meeting.lie.label}</small>
      </p>
      <RatingBadge rating={@meeting.rating}/>
    </footer>
  </article>
}

view Cutaway(plane: Plane) {
  <svg
    viewBox="-145 -92 290 184"
    role="img"
    aria-label="The tunnel, cut by planes at {plane.label()}"
  >
    for i, strip in far_strips key i {
      <polygon
        class="lining"
        points={points_text(strip.outline)}
        fill-opacity={0.06 + 0.2 * strip.shade}
      />
    }
    <polygon class="face" points={points_text(cutaway.ring(1.0))}/>
    for i, outline in cutaway.slices(plane, state.heading) key i {
      <polygon class="slice" class.middle={i == 1} points={points_text(outline)}/>
    }
    for i, rib in ribs key i { <polyline class="rib" points={rib}/> }
    for i, edge in edges key i { <polyline class="edge" points={edge}/> }
    <polygon class="edge" points={points_text(cutaway.ring(-1.0))}/>
    <polygon class="arrow" points={points_text(cutaway.drive_arrow())}/>
    <text x="72" y="76">"drive"</text>
  </svg>
}
