// Each shell's history, read from the pool's record of stays.
import ./crabs { Crab }
import ./pool { Pool, ShellId, nobody_came_after, stayed_put }

// `until` is none while the crab still lives there.
pub data Tenancy { crab: Crab, since: Size, until: Size? }
pub data Heirloom { key id: ShellId, tenancies: List<Tenancy> }

pub fn history(pool: Pool, id: ShellId) -> Heirloom {
  claim result.id == id
  claim result.tenancies.map(tenancy => (tenancy.crab, tenancy.since))
    == pool.tenants(id).map(stay => (stay.crab, stay.visit))

  // A crab is listed as still living in the shell if, and only if, it does.
  claim every tenancy in result.tenancies {
    if tenancy.until is none { pool.home_of(tenancy.crab) == id }
  }

  claim if pool.resident(id) is some(crab) {
    result.tenancies.last() is some(latest) and latest.crab == crab and latest.until is none
  }

  prove every crab: Crab { nobody_came_after(pool, crab) } by { stayed_put(pool, crab) }
  var tenancies = List<Tenancy>()
  for i, stay in pool.stays {
    invariant if pool.resident(id) is some(crab)
        and pool.stays.find_last_where(other => other.crab == crab) is some(at)
        and at < i {
      tenancies.last() is some(latest) and latest.crab == crab and latest.until is none
    }

    if stay.shell != id { continue }
    next_home = pool.stays[i + 1..].first_where(later => later.crab == stay.crab)
    tenancies.push(Tenancy { crab: stay.crab, since: stay.visit, until: next_home?.visit })
  }

  Heirloom { id, tenancies }
}

// The tenants in order of arrival. A crab that has lived in the shell twice is listed once.
pub fn Heirloom.crabs(self) -> List<Crab> {
  var tenants = List<Crab>()
  for tenancy in @tenancies {
    if not tenants.has(tenancy.crab) { tenants.push(tenancy.crab) }
  }

  tenants
}

pub fn Heirloom.crab_count(self) -> Size { @crabs().size }

// Every shell that has been lived in, starting with the one that has housed the most crabs.
pub fn album(pool: Pool) -> List<Heirloom> {
  histories = List.filled_by(pool.shells.size, id => history(pool, id))
  lived_in = histories.filter(heirloom => not heirloom.tenancies.is_empty())
  lived_in.sorted_by(heirloom => -Int(heirloom.crab_count()))
}
