// The chart of the drive, with a column for each stretch and a row for each family's name.
import ../drawing/drive { lay_out }
import ../report { FamilyRow }
import ../rules/angles { azimuth_text }
import ../rules/families { family_name }
import ../rules/tunnel { Rating, worst_of }
import ../state
import ./family_tag { FamilyTag }

// A chart that takes more rem than these may have to be scrolled on such a screen.
const phone_width = 12.0
const tablet_width = 28.0

// Scrolls the chart to the chosen stretch.
pub action show_chosen() {
  restart if running

  await next_draw()
  Window.scroll_into_view("column-{state.chosen_index}")
}

pub fn choose(index: Int) {
  state.choose_section(index)
  show_chosen()
}

pub view DriveChart() {
  var fits_whole = false
  live layout = lay_out(state.stretches.all)
  live name_count = state.family_rows.map(row => row.number).max() else 0

  <div
    class="chart"
    role="radiogroup"
    aria-label="Ratings along the drive"
    style.--names={@name_count}
  >
    <div class="names" aria-hidden="true">
      <div class="head"></div>
      for number in 1..=@name_count { <div><FamilyTag number={number}/></div> }
      <div class="worst">"Worst"</div>
    </div>
    <div class="drive" style.min-width="{if @fits_whole { 0.0 } else { @layout.least_width }}rem">
      for index, bar in @layout.bars key index {
        <Column index={index} style.left="{bar.left}%" style.width="{bar.width}%"/>
      }
    </div>
    if state.sections.size > @layout.bars.size {
      <div class="elsewhere"><Column index={@layout.bars.size}/></div>
    }
  </div>
  <footer>
    <ul class="legend" aria-hidden="true">
      for rating in Rating.all {
        <li><span class="rated" data-rating={rating.name}>{sign(rating)}</span>{rating.label}</li>
      }
    </ul>
    if @layout.least_width > phone_width {
      <label class.narrow-only={@layout.least_width <= tablet_width}>
        <input type="checkbox" role="switch" checked={edit @fits_whole} on.change={show_chosen()}/>
        "Fit the whole drive"
      </label>
    }
  </footer>
}

view Column(index: Size, ...label) {
  live rows = state.family_rows.filter(row => row.stretch_index == index)

  section = state.sections.get(index) else return
  heading = "{azimuth_text(state.headings[index])}°"

  <label class="column" ...>
    <span class="sr-only" id="ratings-{index}">{described(@rows)}</span>
    <span class="head" id="column-{index}" data-tip="{section.name}, toward {heading}">
      <input
        type="radio"
        name="stretch"
        aria-label={section.name}
        aria-describedby="ratings-{index}"
        checked={index == state.chosen_index}
        on.change={choose(index)}
      />
      <span class="in-view" aria-hidden="true"><b>{section.name}</b><small>{heading}</small></span>
    </span>
    for row in @rows key row.number {
      <span
        class="family"
        style.grid-row={row.number + 1}
        data-family-name={family_name(row.number)}
        aria-hidden="true"
      >
        <Rated rating={row.rating}/>
      </span>
    }
    <span class="worst" aria-hidden="true">
      if worst_of(@rows.map(row => row.rating)) is some(rating) {
        <Rated rating={rating}/>
      } else {
        <span class="in-view none">"No families"</span>
      }
    </span>
  </label>
}

// A narrow column shows just the sign.
view Rated(rating: Rating) {
  <span class="rated" data-rating={rating.name} data-tip={rating.label}>
    <span class="in-view">
      <span class="sign">{sign(rating)}</span><span class="words">{rating.label}</span>
    </span>
  </span>
}

table sign(rating: Rating) -> Str {
  :very_favorable   => "++"
  :favorable        => "+"
  :fair             => "○"
  :unfavorable      => "−"
  :very_unfavorable => "−−"
}

// What a screen reader says of a column.
fn described(rows: [FamilyRow]) -> Text {
  worst = worst_of(rows.map(row => row.rating)) else return "No families"
  rows.map(row => "{family_name(row.number)}: {row.rating.label}. ").join("")
    + "Worst: {worst.label}."
}
