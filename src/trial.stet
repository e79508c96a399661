// The candidates that a search has left, with a history that lets it go back on a guess.
import ./equation { Candidates, candidates_for }
import ./linear { Unknown, Values, value_in }
import ./progression { Progression }

// `history` has what each unknown's candidates were before they were narrowed.
pub type Trial {
  pub readonly candidates: Candidates,
  pub readonly history: List<(Unknown, Progression)> = [],
}

pub fn Trial.new(take candidates: Candidates) -> Trial { Trial { candidates } }

pub spec fn Trial.admits(self, values: Values) -> Bool { equation.admits(@candidates, values) }

// What an unknown's candidates were when the history had this size.
spec fn earlier(
  history: [(Unknown, Progression)],
  size: Size,
  unknown: Unknown,
  now: Progression,
) -> Progression {
  if history.size <= size { return now }
  (changed, had) = history[history.size - 1]
  earlier(history[..history.size - 1], size, unknown, if changed == unknown { had } else { now })
}

// Says that the values were among the candidates when the history had this size.
pub spec fn Trial.admitted(self, size: Size, values: Values) -> Bool {
  opaque

  claim if size == @history.size { result == @admits(values) }

  every unknown, now in @candidates {
    earlier(@history, size, unknown, now).has(value_in(values, unknown))
  }
}

// Says that going back to any size up to `limit` finds all that it would have in the other trial.
pub spec fn Trial.remembers(self, other: Trial, limit: Int) -> Bool {
  every size: Size, values: Values {
    if size <= limit and other.admitted(size, values) { @admitted(size, values) }
  }
}

pub spec fn Trial.follows(self, before: Trial) -> Bool {
  before.history.size <= @history.size and @remembers(before, before.history.size)
}

pub fn Trial.set(edit self, unknown: Unknown, take left: Progression) {
  claim @follows(old self)
  claim every values: Values {
    if (old self).admits(values) and (old left).has(value_in(values, unknown)) { @admits(values) }
  }

  @history.push((unknown, candidates_for(@candidates, unknown)))
  @candidates[unknown] = left
}

pub fn Trial.undo(edit self, history_size: Size) {
  require history_size <= @history.size
  claim @history.size == history_size and @remembers(old self, history_size)

  while @history.size > history_size {
    spec after = self
    (unknown, had) = @history.pop() else panic("the history isn't empty")
    if @candidates.put(unknown, had) is none { panic("every unknown has its candidates") }
    proof one_change_apart(self, after)
  }
}

proof fn one_change_apart(before: Trial, after: Trial) {
  require after.history.size == before.history.size + 1

  spec change = after.history[before.history.size]

  require after.history[..before.history.size] == before.history
  require before.candidates.get(change.0) == change.1, after.candidates.has(change.0)
  require every other: Unknown {
    other == change.0 or after.candidates.get(other) == before.candidates.get(other)
  }

  claim every size: Size, values: Values {
    if size <= before.history.size {
      after.admitted(size, values) == before.admitted(size, values)
    }
  }
}
