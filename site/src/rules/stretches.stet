// The stretches that a drive is divided into, each with its own heading.
import json { Json }
import ./angles { Azimuth }
import ./chainage { Chainage, chainage_text }

pub data Stretch { key id: Int, from: Chainage, to: Chainage, heading: Azimuth }

pub Stretch is Json

pub fn Stretch.has(self, chainage: Chainage?) -> Bool { chainage is some(at) and @from <= at < @to }

pub fn Stretch.label(self) -> Text { "{chainage_text(@from)}–{chainage_text(@to)} m" }

// They're in order of chainage, and none is empty or overlaps another.
pub type Stretches { pub readonly all: List<Stretch> = [] }
  claim every stretch in @all { stretch.from < stretch.to }
  // allow(slow-guard): stretches are entered by hand, so there are few.
  claim every later in 0..@all.size {
    every earlier in 0..later {
      @all[earlier].to <= @all[later].from and @all[earlier].id != @all[later].id
    }
  }

pub Stretches is Json

pub type Refusal = not_beyond | overlaps(Stretch)

pub fn Stretches.new() -> Stretches { Stretches {} }

// The index of the stretch that has this chainage, counting from 0 along the drive. Elsewhere comes
// after the last stretch.
pub fn Stretches.index_of(self, chainage: Chainage?) -> Size {
  claim result <= @all.size
  claim every at, stretch in @all {
    (result == at) == (chainage is some(meters) and stretch.from <= meters < stretch.to)
  }

  @all.find_where(stretch => stretch.has(chainage)) else @all.size
}

// What the tables call the stretch at this index. A survey that isn't divided has no Elsewhere.
pub fn Stretches.name_of(self, index: Size) -> Text {
  if @all.is_empty() { "" } else { @all.get(index)?.label() else "Elsewhere" }
}

pub fn Stretches.unused_id(self) -> Int {
  claim every stretch in @all { stretch.id != result }

  (@all.map(stretch => stretch.id).max() else 0) + 1
}

spec fn fits_among(stretch: Stretch, others: [Stretch]) -> Bool {
  stretch.from < stretch.to
    and others.all(
      other => other.id == stretch.id or other.to <= stretch.from or stretch.to <= other.from
    )
}

// Why `put` would refuse this stretch, if it would.
pub fn Stretches.refusal(self, stretch: Stretch) -> Refusal? {
  claim (result is none) == fits_among(stretch, @all)

  if stretch.to <= stretch.from { return :not_beyond }
  :overlaps(
    try @all.first_where(
      other => other.id != stretch.id and other.from < stretch.to and stretch.from < other.to
    )
  )
}

// Adds a stretch, or changes the one that has its id. One that's refused changes nothing.
pub fn Stretches.put(edit self, stretch: Stretch) {
  spec others = (old @all).filter(other => other.id != stretch.id)
  claim if fits_among(stretch, old @all) {
    is_permutation(@all, others + [stretch])
  } else {
    identical(self, old self)
  }

  if @refusal(stretch) is not none { return }
  @all.retain(other => other.id != stretch.id)
  @all.insert(@all.find_where(other => other.from > stretch.from) else @all.size, stretch)
}

pub fn Stretches.remove(edit self, id: Int) {
  claim @all == (old @all).filter(stretch => stretch.id != id)

  @all.retain(stretch => stretch.id != id)
}

pub fn Stretches.turn(edit self, id: Int, heading: Azimuth) {
  claim @all == (old @all).map(stretch => if stretch.id == id {
    Stretch { ..stretch, heading }
  } else {
    stretch
  })

  for edit stretch in @all {
    if stretch.id == id { stretch.heading = heading }
  }
}
