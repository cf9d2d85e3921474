// What a loom can take.
import json { Json }
import ./measures { Width }
import ./names { Name, as_read, as_typed }

pub const max_frames = 32

pub type Heddles = Int where 1 <= it <= 20_000, "Enter a whole number of heddles from 1 to 20000."
pub type BeamLoad = Decimal(1) where 0.1 <= it <= 5000, "Enter a weight from 0.1 to 5000 kg."
pub type Waste = Decimal(2) where 0 <= it <= 50, "Enter a length from 0 to 50 m."

pub data Loom is Json {
  name: Name,
  reed_width: Width,
  heddles: List<Heddles>,  // For each frame, from the front. A heddle carries one end.
  beam_kg: BeamLoad,
  waste: Waste,  // The meters of warp that are tied on and can't be woven.
} where 1 <= heddles.size <= max_frames

// Every field of its dialog reads the same for both.
pub fn Loom.reads_as(self, other: Loom) -> Bool {
  claim result
    == (as_read(@name) == as_read(other.name)
      and (@reed_width, @heddles) == (other.reed_width, other.heddles)
      and (@beam_kg, @waste) == (other.beam_kg, other.waste))

  as_read(@name) == as_read(other.name) and Loom { ..self, name: other.name } == other
}

// How many ends a frame can carry. One that the loom doesn't have can carry none.
pub fn Loom.capacity(self, frame: Size) -> Size {
  if frame < @heddles.size { @heddles[frame] } else { 0 }
}

pub fn Loom.beam_grams(self) -> Int { @beam_kg.units * 100 }

// Where an earlier order's loom is among the mill's. Names can be shared, and looms can be changed.
pub fn find(looms: [Loom], wanted: Loom) -> Size? {
  spec is_only_namesake = looms.count(loom => loom.name == wanted.name) == 1
  claim (result is none) == not (looms.has(wanted) or is_only_namesake)

  // It's never one that merely might be the same loom.
  claim if result is some(position) {
    looms[position] == wanted or (looms[position].name == wanted.name and is_only_namesake)
  }

  if looms.find(wanted) is some(position) { return position }
  if looms.count(loom => loom.is_namesake_of(wanted)) > 1 { return none }
  looms.find_where(loom => loom.is_namesake_of(wanted))
}

fn Loom.is_namesake_of(self, other: Loom) -> Bool { as_typed(@name) == as_typed(other.name) }

// A loom as it was when someone began to edit it, and as they left it.
pub data Edits { before: Loom, after: Loom }

// Takes just what was edited, since another tab may have changed the rest meanwhile.
pub fn Loom.with_edits(self, edits: Edits) -> Loom {
  claim if self == edits.before { result == edits.after }
  claim if edits.after == edits.before { result == self }

  (before, after) = (edits.before, edits.after)
  frames = newest(@heddles.size, before.heddles.size, after.heddles.size)
  Loom {
    name: newest(@name, before.name, after.name),
    reed_width: newest(@reed_width, before.reed_width, after.reed_width),
    heddles: List.filled_by(frames, frame => {
      newest(@heddles.get(frame), before.heddles.get(frame), after.heddles.get(frame))
        else after.heddles[frame]
    }),
    beam_kg: newest(@beam_kg, before.beam_kg, after.beam_kg),
    waste: newest(@waste, before.waste, after.waste),
  }
}

fn newest<T: Equal + Copy>(saved: T, before: T, after: T) -> T {
  if after == before { saved } else { after }
}
