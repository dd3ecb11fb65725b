// Short ways to write a flock in a test.
import ./sheep { Nature, Sheep, Wariness }

pub fn plain(wariness: Wariness) -> Nature { Nature { wariness, ribbon: :red } }

// Gives each sheep her position as her id.
pub fn numbered(natures: [Nature]) -> List<Sheep> {
  List.filled_by(natures.size, id => Sheep { id, nature: natures[id] })
}

pub fn ids(flock: [Sheep]) -> List<Int> { flock.map(it => it.id) }
