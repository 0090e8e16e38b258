// Each shell's history, read from the pool's record of stays.
import ./crabs { Crab }
import ./pool { Pool, ShellId }

// `until` is none while the crab still lives there.
pub data Tenancy { crab: Crab, since: Size, until: Size? }
pub data Heirloom { key id: ShellId, tenancies: List<Tenancy> }

pub fn history(pool: Pool, id: ShellId) -> Heirloom {
  var tenancies = List<Tenancy>()
  for i, stay in pool.stays {
    if stay.shell != id { continue }
    next_home = pool.stays[i + 1..].first_where(later => later.crab == stay.crab)
    tenancies.push(Tenancy { crab: stay.crab, since: stay.visit, until: next_home?.visit })
  }

  Heirloom { id, tenancies }
}

// A crab that has lived in the shell twice counts once.
pub fn Heirloom.crab_count(self) -> Size {
  Crab.all.count(crab => @tenancies.any(tenancy => tenancy.crab == crab))
}

// Every shell that has been lived in, starting with the one that has housed the most crabs.
pub fn album(pool: Pool) -> List<Heirloom> {
  histories = List.filled_by(pool.shells.size, id => history(pool, id))
  lived_in = histories.filter(heirloom => not heirloom.tenancies.is_empty())
  lived_in.sorted_by(heirloom => -Int(heirloom.crab_count()))
}
