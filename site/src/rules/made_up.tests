// Makes up surveys for the tests of grouping.
import random
import vectors
import ./angles { Azimuth, Degrees, Dip, as_float, azimuth_near, to_tenth }
import ./plane { Plane }
import ./sphere { Vector, angle_between, plane_of, pole_of, resultant }

pub const three_sets: List<Plane> = [Plane(160, 60), Plane(75, 88), Plane(320, 30)]

pub fn any_pole(edit rng: random.Rng) -> Vector {
  vectors.vec3(rng.normal(), rng.normal(), rng.normal())
}

// The line that's this many degrees from `center`, in any direction.
pub fn away_from(center: Vector, degrees: F64, edit rng: random.Rng) -> Vector {
  sideways = center.cross(any_pole(edit rng)).normalize() else panic("drawn lines aren't parallel")
  center * degrees.to_radians().cos() + sideways * degrees.to_radians().sin()
}

// A pole that's drawn about `center` from Fisher's distribution.
pub fn drawn_about(center: Vector, fisher_k: F64, edit rng: random.Rng) -> Vector {
  along = 1.0 + (1.0 - rng.float() * (1.0 - (-2.0 * fisher_k).exp())).ln() / fisher_k
  sideways = center.cross(any_pole(edit rng)).normalize() else return center
  center * along + sideways * (1.0 - along * along).sqrt()
}

pub fn to_whole_degrees(plane: Plane) -> Plane {
  Plane(azimuth_near(as_float(plane.direction).round()), Dip(to_tenth(as_float(plane.dip).round())))
}

// A made-up set as a crew would measure it, with no strays.
pub fn fisher_set(set: Plane, count: Size, fisher_k: F64, edit rng: random.Rng) -> List<Plane> {
  List.filled_by(
    count,
    _ => to_whole_degrees(plane_of(drawn_about(pole_of(set), fisher_k, edit rng))),
  )
}

pub fn crowd_within(
  center: Vector,
  degrees: F64,
  count: Size,
  edit rng: random.Rng,
) -> List<Plane> {
  List.filled_by(count, _ => plane_of(away_from(center, degrees * rng.float(), edit rng)))
}

pub fn fits_the_reach(planes: [Plane], reach: F64) -> Bool {
  poles = planes.map(pole_of)
  own_average = resultant(poles, poles[0])
  poles.all(pole => angle_between(pole, own_average) < reach - 1e-6)
}

// A crowd that's as loose as it can be while it's all within reach of its average.
pub fn fitting_crowd(count: Size, reach: F64, edit rng: random.Rng) -> List<Plane> {
  middle = pole_of(plane_of(any_pole(edit rng)))
  var planes = [plane_of(middle)] + crowd_within(middle, 0.4 * reach, 1, edit rng)
  while planes.size < count {
    planes.push(plane_of(away_from(middle, 1.1 * reach * rng.float().sqrt(), edit rng)))
    if not fits_the_reach(planes, reach) { _ = planes.pop() }
  }

  planes
}

// A few loose crowds, which may overlap.
pub fn survey_from(seed: u64) -> List<Plane> {
  var rng = random.new(seed)
  var planes = List<Plane>()
  for _ in 0..1 + rng.below(5) {
    center =
      pole_of(Plane(Azimuth(Degrees.units(rng.below(36_000))), Dip(Degrees.units(rng.below(9001)))))
    for _ in 0..rng.below(25) {
      shake = vectors.vec3(rng.float() - 0.5, rng.float() - 0.5, rng.float() - 0.5)
      planes.push(plane_of(center + shake * 0.6))
    }
  }

  planes
}

// A survey as a crew would make it, with crowds about the `sets`, and 15% of strays.
pub fn field_survey(
  sets: [Plane],
  count: Size,
  fisher_k: F64,
  edit rng: random.Rng,
) -> List<Plane> {
  List.filled_by(count, _ => {
    set = pole_of(sets[rng.below(sets.size)])
    pole = if rng.chance(0.15) { any_pole(edit rng) } else { drawn_about(set, fisher_k, edit rng) }
    to_whole_degrees(plane_of(pole))
  })
}

// Two to five sets that may run into each other, and some strays.
pub fn crowded_survey(edit rng: random.Rng) -> List<Plane> {
  middle = pole_of(plane_of(any_pole(edit rng)))
  sets = crowd_within(middle, 45.0, 2 + rng.below(4), edit rng)
  field_survey(sets, 20 + rng.below(180), 20.0 + 100.0 * rng.float(), edit rng)
}
