part of behaviortree

// What a fleet's latest call asked its world, so that claims can speak of it. It exists only in
// proofs. Every poll and every recheck has to go through here. A condition that a robot reaches
// isn't a recheck, and is left out. proofs/transcript.stet proves that the notes are true.
type Transcript<C: Plain, A: Plain> {
  notes: ProofOnly<SpecMap<Int, Notes<C, A>>>,
  finished: ProofOnly<List<Job<A>>>,  // The jobs whose polls said that they had ended.
}

// What was asked about one robot, in order.
spec data Notes<C: Plain, A: Plain> { questions: List<Question<C, A>> = [] }

spec type Question<C: Plain, A: Plain> = poll(Job<A>) | recheck(C)

inline fn Transcript.new() -> Transcript<C, A> {
  claim every robot: Size { result.about(robot).is_empty() }
  claim every job: Job<A> { result.finishes(job) == 0 }

  Transcript { notes: proof_only(SpecMap<Int, Notes<C, A>>()), finished: proof_only([]) }
}

inline fn Transcript.poll<C: Plain, A: Plain, W: World<C, A>>(
  edit self,
  job: Job<A>,
  edit world: W,
) -> Status {
  spec noted = (old self).about(job.robot)
  claim @has_only(old self, job.robot, noted.with_poll(job))
  claim every other: Job<A> {
    @finishes(other)
      == (old self).finishes(other) + Int(result != :running and identical(other, job))
  }

  status = world.poll(job)
  @notes = proof_only(@notes.with_entry(job.robot, noted.with_poll(job)))
  @finished = proof_only(if status == :running { @finished } else { @finished + [job] })
  status
}

inline fn Transcript.recheck<C: Plain, A: Plain, W: World<C, A>>(
  edit self,
  robot: Size,
  condition: C,
  edit world: W,
) -> Bool {
  spec noted = (old self).about(robot)
  claim @has_only(old self, robot, noted.with_rechecks([condition]))
  claim @has_same_finishes(old self)

  @notes = proof_only(@notes.with_entry(robot, noted.with_rechecks([condition])))
  world.holds(robot, condition)
}

spec fn Transcript.about(self, robot: Int) -> Notes<C, A> {
  opaque

  @notes.get(robot) else Notes<C, A> {}
}

spec fn Transcript.finishes(self, job: Job<A>) -> Int {
  opaque

  claim result >= 0

  @finished.count(each => identical(each, job))
}

spec fn Transcript.has_same_finishes(self, earlier: Transcript<C, A>) -> Bool {
  every job: Job<A> { @finishes(job) == earlier.finishes(job) }
}

// Whether it differs from an earlier transcript at most in one robot's notes.
spec fn Transcript.differs_only_in(self, earlier: Transcript<C, A>, robot: Int) -> Bool {
  every other: Size {
    other == robot or identical(@about(other), earlier.about(other))
  }
}

// The same, and that robot's notes are now these.
spec fn Transcript.has_only(
  self,
  earlier: Transcript<C, A>,
  robot: Int,
  notes: Notes<C, A>,
) -> Bool {
  @differs_only_in(earlier, robot) and identical(@about(robot), notes)
}

spec fn Notes.is_empty(self) -> Bool { identical(self, Notes<C, A> {}) }

spec fn Notes.with_poll(self, job: Job<A>) -> Notes<C, A> {
  Notes { questions: @questions + [Question<C, A>.poll(job)] }
}

// The conditions are listed from the outermost in, and asked in the opposite order.
spec fn Notes.with_rechecks(self, conditions: [C]) -> Notes<C, A> {
  if conditions.is_empty() { return self }
  inner = @with_rechecks(conditions[1..])
  Notes { questions: inner.questions + [Question<C, A>.recheck(conditions[0])] }
}
