import ../rules/families { family_name }
import ./colors { color_of }

// A family's name in its color, or a mark for a reading that's in none.
pub view FamilyTag(number: Int?) {
  if number is some(known) {
    <span class="tag color-{color_of(known)}">{family_name(known)}</span>
  } else {
    <span class="tag unassigned" data-tip="Unassigned">"–"</span>
  }
}
