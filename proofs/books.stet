part of behaviortree

// Lemmas about the terms in terms/books.stet.

proof fn hears_one_more<C: Plain, A: Plain>(
  program: Program<C, A>,
  robot: Size,
  points: [Int],
  done: Int,
  first: Transcript<C, A>,
  before: Transcript<C, A>,
  after: Transcript<C, A>,
  old_surprises: [Surprise],
  surprises: [Surprise],
) {
  require program.are_apart(points), 0 <= done < points.size, points[done] < surprises.size
  require every id, surprise in old_surprises { surprise == Surprise {} or points[..done].has(id) }
  require old_surprises.size == surprises.size,
    surprises == old_surprises.with_item_at(points[done], surprises[points[done]])
  require program.has_heard(before, first, robot, old_surprises)
  require program.has_heard_at(
    after,
    before,
    robot,
    points[done],
    surprises[points[done]].events.status,
  )
  claim program.has_heard(after, first, robot, surprises)
}

proof fn counts_only_in<C: Plain, A: Plain>(
  program: Program<C, A>,
  robot: Size,
  these: [PointId?],
  those: [PointId?],
  first: Int,
  job: Job<A>,
) {
  require these.size == those.size, first >= 0
  require every lane, point in these {
    if point is some(id) { program.lane_at(id) == lane }
  }

  decreases these.size - first
  claim program.only_in(robot, these, those, first).count(each => identical(each, job)) == Int(
    first <= job.lane < these.size
      and these[job.lane] is some(id)
      and these[job.lane] != those[job.lane]
      and program.has_job_at(robot, id, job)
  )

  if first < these.size { counts_only_in(program, robot, these, those, first + 1, job) }
}

proof fn tallies_handover<A: Plain>(left: [Job<A>], begun: [Job<A>], job: Job<A>) {
  spec counts = tally(job, 0, cancels_and_starts(left, begun))
  claim counts.cancels == left.count(each => identical(each, job))
  claim counts.starts == begun.count(each => identical(each, job))
}

proof fn finishes_or_runs_on<C: Plain, A: Plain>(
  program: Program<C, A>,
  robot: Size,
  points: [Int],
  surprises: [Surprise],
  job: Job<A>,
) {
  require program.are_apart(points), program.has_surprises_at(surprises, points)
  claim Int(program.runs(robot, points, job))
    == Int(program.has_finished(robot, surprises, job))
      + Int(program.runs(robot, still_running(points, surprises), job))
}

// The difference between two tables of lanes is a handover.
proof fn hands_over<C: Plain, A: Plain>(
  program: Program<C, A>,
  robot: Size,
  from: [Int],
  surprises: [Surprise],
  to: [Int],
  before: [PointId?],
  after: [PointId?],
  used: Int,
) {
  spec left = program.only_in(robot, before[..used], after[..used], 0)
  spec begun = program.only_in(robot, after[..used], before[..used], 0)
  spec commands = cancels_and_starts(left, begun)

  require program.are_apart(from),
    program.has_surprises_at(surprises, from),
    0 <= used <= before.size == after.size
  require program.is_table(before, used, still_running(from, surprises)),
    program.is_table(after, used, to)

  claim program.is_handover(robot, from, surprises, to, commands)

  prove every command in commands { command.robot() == robot }
  prove every job: Job<A> {
    tally(job, Int(program.has_finished(robot, surprises, job)), commands)
      .explains(program.runs(robot, from, job), program.runs(robot, to, job))
  } by {
    tallies_handover(left, begun, job)
    counts_only_in(program, robot, before[..used], after[..used], 0, job)
    counts_only_in(program, robot, after[..used], before[..used], 0, job)
    finishes_or_runs_on(program, robot, from, surprises, job)
  }
}

// One robot's commands can follow those of the robots before it.
proof fn adds_handover<C: Plain, A: Plain>(
  program: Program<C, A>,
  robot: Size,
  from: [Int],
  surprises: [Surprise],
  to: [Int],
  earlier: [Command<A>],
  added: [Command<A>],
) {
  require are_in_order(earlier, robot), program.is_handover(robot, from, surprises, to, added)
  claim are_in_order(earlier + added, robot + 1)
  claim every job: Job<A> {
    if job.robot == robot {
      tally(job, Int(program.has_finished(robot, surprises, job)), earlier + added)
        .explains(program.runs(robot, from, job), program.runs(robot, to, job))
    } else {
      tally(job, 0, earlier + added) == tally(job, 0, earlier)
    }
  } by {
    if job.robot == robot { has_no_commands(earlier, job) } else { has_no_commands(added, job) }
  }
}

proof fn has_no_commands<A: Plain>(commands: [Command<A>], job: Job<A>) {
  require every command in commands { command.robot() != job.robot }
  claim tally(job, 0, commands) == Tally {}
}

proof fn runs_one_more<C: Plain, A: Plain>(
  program: Program<C, A>,
  robot: Size,
  points: [Int],
  done: Int,
) {
  require program.are_apart(points), 0 <= done < points.size
  claim every job: Job<A> {
    Int(program.runs(robot, points[..done + 1], job))
      == Int(program.runs(robot, points[..done], job))
        + Int(program.has_job_at(robot, points[done], job))
  }
}
