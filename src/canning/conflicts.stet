// Searches rows for two that could answer the same question.
import ./canner { Canner }
import ./row { Pack, Row }

pub spec fn has_no_conflict(rows: [Row]) -> Bool {
  every later in 0..rows.size {
    every earlier in 0..later { not rows[earlier].conflicts_with(rows[later]) }
  }
}

// One combination of a row's choices. Only rows that share one need their bands compared.
data Group { product: Text, pack: Pack, jar: Text, canner: Canner? }

spec fn Group.includes(self, row: Row) -> Bool {
  @product == row.product.key
    and row.packs.has(@pack)
    and (any jar in row.jars { jar.key == @jar })
    and row.lists_canner(@canner)
}

fn groups_of(row: Row) -> List<Group> {
  claim every group: Group { result.has(group) == group.includes(row) }

  var groups = List<Group>()
  for pack in row.packs {
    for jar in row.jars {
      if row.canners.is_empty() {
        groups.push(Group { product: row.product.key, pack, jar: jar.key, canner: none })
      }

      for canner in row.canners {
        groups.push(Group { product: row.product.key, pack, jar: jar.key, canner })
      }
    }
  }

  groups
}

proof fn conflicts_share_a_group(a: Row, b: Row) {
  claim if a.conflicts_with(b) {
    any group: Group { group.includes(a) and group.includes(b) }
  }

  prove every pack in a.packs {
    every jar in a.jars {
      every canner: Canner? {
        group = Group { product: a.product.key, pack, jar: jar.key, canner }
        if a.product.key == b.product.key
            and b.packs.has(pack)
            and b.lists_jar(jar)
            and a.lists_canner(canner)
            and b.lists_canner(canner) {
          group.includes(a) and group.includes(b)
        }
      }
    }
  }
}

// The first `count` rows are each listed under all of their groups.
spec fn are_filed(positions: Map<Group, List<Int>>, rows: [Row], count: Int) -> Bool {
  every i, row in rows {
    every group: Group {
      if i < count and group.includes(row) {
        positions.get(group) is some(listed) and listed.has(i)
      }
    }
  }
}

// Returns the positions of two rows that conflict.
pub fn find_conflict(rows: [Row]) -> (Int, Int)? {
  claim (result is none) == has_no_conflict(rows)
  claim if result is some((i, j)) { 0 <= i < j < rows.size and rows[i].conflicts_with(rows[j]) }

  var positions = Map<Group, List<Int>>()
  for later, row in rows {
    invariant has_no_conflict(rows[..later])
    invariant are_filed(positions, rows, later)
    invariant every group, listed in positions {
      every i in listed { 0 <= i < later and group.includes(rows[i]) }
    }

    prove every i in 0..later {
      if rows[i].conflicts_with(row) {
        any group: Group { group.includes(rows[i]) and group.includes(row) }
      }
    } by {
      conflicts_share_a_group(rows[i], row)
    }

    spec groups = groups_of(row)
    for done, group in take groups_of(row) {
      invariant are_filed(positions, rows, later)
      invariant every other, listed in positions {
        every i in listed { 0 <= i <= later and other.includes(rows[i]) }
      }

      invariant every other in groups[..done] {
        positions.get(other) is some(listed) and listed.has(later)
      }

      invariant every other in groups[..done] {
        every i in 0..later {
          not (other.includes(rows[i]) and rows[i].band.overlaps(row.band))
        }
      }

      edit peers = positions.get_or_insert(group, [])

      // A row that's built by hand may repeat a choice, and so meet itself here.
      if peers.first_where(i => i != later and rows[i].band.overlaps(row.band)) is some(earlier) {
        return (earlier, later)
      }

      peers.push(later)
    }
  }

  none
}
