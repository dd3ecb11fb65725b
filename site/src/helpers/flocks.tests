// Short ways to write a flock in a test.
import ../rules/sheep { Nature, Sheep, Wariness }
import ../rules/street { House }

pub fn plain(wariness: Wariness) -> Nature { Nature { wariness, ribbon: :red } }

pub fn black(wariness: Wariness) -> Nature { Nature { ..plain(wariness), is_black: true } }

// Her ribbon is blue, so the sheep above aren't her friends.
pub fn loyal(wariness: Wariness) -> Nature { Nature { wariness, ribbon: :blue, quirk: :loyal } }

pub fn superstitious(wariness: Wariness) -> Nature {
  Nature { ..plain(wariness), quirk: :superstitious }
}

// Gives each sheep her position as her id.
pub fn numbered(natures: [Nature]) -> List<Sheep> {
  List.filled_by(natures.size, id => Sheep { id, nature: natures[id] })
}

pub fn ids(flock: [Sheep]) -> List<Int> { flock.map(it => it.id) }

// Natures that go one after another at the lowest fence: 0, 1, 2 and so on.
pub fn ladder(size: Size) -> List<Nature> { List.filled_by(size, wariness => plain(wariness)) }

pub fn leaders(size: Size) -> List<Nature> { List.filled(size, plain(0)) }

// Sends each group to a bedroom of its own, from the first house along.
pub fn housed(groups: [List<Nature>]) -> List<Sheep> {
  var flock = List<Sheep>()
  for at, group in groups {
    for nature in group {
      flock.push(Sheep { id: flock.size, nature, bedroom: House.all[at] })
    }
  }

  flock
}
