// The words for conventions, doubts and mistakes, which the page and its files share.
import ./rules/notation { Convention, Doubt }
import ./rules/shorthand { Problem }
import ./rules/stretches { Refusal }

pub table convention_name(convention: Convention) -> Str {
  :direction_dip => "Dip direction / dip"
  :dip_direction => "Dip / dip direction"
  :right_hand    => "Strike / dip, to the right"
  :left_hand     => "Strike / dip, to the left"
  :lettered      => "Strike / dip and side"
}

// Every one of these is the same plane.
pub table convention_sample(convention: Convention) -> Str {
  :direction_dip => "135/60"
  :dip_direction => "60/135"
  :right_hand    => "045/60"
  :left_hand     => "225/60"
  :lettered      => "N45E 60SE"
}

pub table convention_hint(convention: Convention) -> Str {
  :direction_dip => "Clar compass"
  :dip_direction => "Dip comes first"
  :right_hand    => "US right-hand rule"
  :left_hand     => "British rule"
  :lettered      => "Quadrant or azimuth"
}

pub table doubt_text(doubt: Doubt) -> Str {
  :no_side                  => "It doesn't say which side of the strike it dips to."
  :side_along_strike        => "Its letters point along the strike, and to neither side."
  :side_contradicts_numbers => "Its numbers point one way, and its letters another."
}

pub table problem_text(problem: Problem) -> Str {
  :not_a_reading     => "This isn't a bearing and a dip. Put any note after a #."
  :bearing_too_large => "The bearing is more than a full circle. Check the unit."
  :quadrant_too_wide => "A quadrant bearing can't be more than a right angle."
  :dip_too_steep     => "The dip is past vertical. Check the order of the numbers, and the unit."
  :unknown_o         => "O can be east or west. Choose which in the notebook's settings."
  :misfit_decision   => "Its decision doesn't fit the notebook's convention."
  :not_a_mark        => "This isn't a mark such as @ 1240, @ 1+240.5 or @ ?, below 100 km and with up to two decimals. The readings under it have no chainage."
}

pub fn refusal_text(refusal: Refusal) -> Text {
  match refusal {
    :not_beyond => "To has to be beyond From."
    :overlaps(other) => "That would overlap the stretch {other.label()}."
  }
}

pub fn not_a_chainage(field: Str) -> Text {
  "{field} isn't a chainage such as 1240 or 1+240.5, below 100 km and with up to two decimals."
}
