// The markers of one batch: which steps still have to run.

import sorted { SortedMap }

// A step's number, and which copy of its routine to run it in.
pub type Task = (Size, u64)

pub type Agenda {
  marked: SortedMap<Task, ()> = SortedMap.new(),
  pub readonly latest: Task? = none,
  taken: ProofOnly<List<Task>> = proof_only([]),
}
  claim @marked.is_valid()
  claim every entry in @marked.entries() { @is_ahead(entry.key) }
  claim every task in @taken { not @is_ahead(task) }

pub fn Agenda.new() -> Agenda { Agenda {} }

pub fn Agenda.is_ahead(self, task: Task) -> Bool {
  if @latest is some(latest) { latest < task } else { true }
}

pub fn Agenda.mark(edit self, task: Task) {
  // If a task could be marked after its turn, it would have run before one of its inputs.
  require @is_ahead(task)

  claim every other: Task {
    @marked.has(other) == (other == task or (old @marked).has(other))
  }

  claim @taken == old @taken and @latest == old @latest

  _ = @marked.put(task, ())
}

// Takes the lowest marked task.
pub fn Agenda.next(edit self) -> Task? {
  // No task runs twice in a batch, or after a later one.
  claim if result is some(task) {
    @taken == old @taken + [task] and every earlier in old @taken { earlier < task }
  }

  // Only marked tasks run, and the batch doesn't end while one is left.
  claim if result is some(task) { (old @marked).has(task) } else { (old @marked).size == 0 }
  claim every other: Task {
    @marked.has(other) == ((old @marked).has(other) and result != other)
  }

  task = (try @marked.pop_first()).key
  @latest = task
  @taken = proof_only(@taken + [task])
  task
}
