// A total is brought forward coin by coin. If its coins have changed in worth against each other by
// then, what an error in it comes to depends on which coins the right total would have had.
import ./columns { Column }
import ./ratio { Ratio }

// The coins, from the largest down, as they're valued at the total and where it's brought.
pub type Revaluation { before: List<Column>, after: List<Column> }

// Returns none if the coins have kept their proportions, so that any sum is carried at one rate.
pub fn of(before: [Column], after: [Column]) -> Revaluation? {
  changes = List.filled_by(before.size, at => after[at].weight.div(before[at].weight))
  if changes.all(change => change == changes[0]) { none } else { Revaluation { before, after } }
}

fn Revaluation.worth(self, total: Ratio) -> Ratio {
  columns.worth(columns.split(total, @before), @after)
}

// Returns by how much the sum brought is over, if its total is over by `error`.
pub fn Revaluation.carry_error(self, total: Ratio, error: Ratio) -> Ratio {
  @worth(total).sub(@worth(total.sub(error)))
}
