part of behaviortree

// The terms in which claims say that every started action ends exactly once.

// What one call did with a job: how often a poll said that it had ended, and its commands.
spec data Tally { finishes: Int = 0, cancels: Int = 0, starts: Int = 0 }

// Only a running job ends, and just once. Only a start begins one, and only if it isn't running
// by then. Nothing else changes whether it's running.
spec fn Tally.explains(self, was_running: Bool, is_running: Bool) -> Bool {
  @finishes + @cancels <= Int(was_running)
    and Int(is_running) == Int(was_running) - @finishes - @cancels + @starts
}

spec fn tally<A: Plain>(job: Job<A>, finishes: Int, commands: [Command<A>]) -> Tally {
  Tally {
    finishes,
    cancels: commands.count(command => identical(command, Command<A>.cancel(job))),
    starts: commands.count(command => identical(command, Command<A>.start(job))),
  }
}

spec fn Transcript.tally(self, job: Job<A>, commands: [Command<A>]) -> Tally {
  tally(job, @finishes(job), commands)
}

spec fn Command.robot(self) -> Int {
  match self {
    :start(job) | :cancel(job) => job.robot
  }
}

// Whether these are for robots below `robots`, in order of robot, with each one's cancels before
// its starts.
spec fn are_in_order<A: Plain>(commands: [Command<A>], robots: Int) -> Bool {
  (every command in commands { command.robot() < robots }) and every j in 0..commands.size {
    every i in 0..j {
      commands[i].robot() < commands[j].robot()
        or commands[i].robot() == commands[j].robot()
          and (commands[i] is :cancel(_) or commands[j] is :start(_))
    }
  }
}

// Whether a robot that's at these points is running a job.
spec fn Program.runs(self, robot: Size, points: [Int], job: Job<A>) -> Bool {
  any id in points { @has_job_at(robot, id, job) }
}

spec fn Program.has_job_at(self, robot: Size, id: Int, job: Job<A>) -> Bool {
  @job_at(robot, id) is some(own) and identical(own, job)
}

// Whether a robot's surprises say that a job has ended.
spec fn Program.has_finished(self, robot: Size, surprises: [Surprise], job: Job<A>) -> Bool {
  any id in 0..surprises.size {
    surprises[id].events.status != :running and @has_job_at(robot, id, job)
  }
}

// Whether the jobs that have finished since an earlier transcript are just those in the surprises.
spec fn Program.has_heard(
  self,
  transcript: Transcript<C, A>,
  earlier: Transcript<C, A>,
  robot: Size,
  surprises: [Surprise],
) -> Bool {
  every job: Job<A> {
    transcript.finishes(job) == earlier.finishes(job) + Int(@has_finished(robot, surprises, job))
  }
}

// Whether the one poll that a point may have is all that has added to the finished jobs.
spec fn Program.has_heard_at(
  self,
  transcript: Transcript<C, A>,
  earlier: Transcript<C, A>,
  robot: Size,
  id: Int,
  status: Status,
) -> Bool {
  every job: Job<A> {
    transcript.finishes(job)
      == earlier.finishes(job) + Int(status != :running and @has_job_at(robot, id, job))
  }
}

spec fn still_running(points: [Int], surprises: [Surprise]) -> [Int] {
  points.filter(id => 0 <= id < surprises.size and surprises[id].events.status == :running)
}

// Whether the lanes hold just the actions at these points, and none from `used` on.
spec fn Program.is_table(self, lanes: [PointId?], used: Int, points: [Int]) -> Bool {
  is_blank_from(lanes, used)
    and (every lane, point in lanes {
      if point is some(id) { points.has(id) and @lane_at(id) == lane }
    })
    and every id in points {
      if @lane_at(id) is some(lane) {
        lane < lanes.size and lanes[lane] is some(held) and held == id
      }
    }
}

// Whether these commands take one robot from the points `from`, where it got these surprises, to
// the points `to`.
spec fn Program.is_handover(
  self,
  robot: Size,
  from: [Int],
  surprises: [Surprise],
  to: [Int],
  commands: [Command<A>],
) -> Bool {
  opaque

  (every command in commands { command.robot() == robot })
    and are_in_order(commands, robot + 1)
    and every job: Job<A> {
      tally(job, Int(@has_finished(robot, surprises, job)), commands)
        .explains(@runs(robot, from, job), @runs(robot, to, job))
    }
}

// Whether a robot is working, and its bytes have it at a job.
spec fn Fleet.is_running(self, job: Job<A>) -> Bool {
  job.robot < @routines.size - 1
    and @mode_of(job.robot) == :working
    and @program.runs(job.robot, @program.parked_at(@state_of(job.robot)), job)
}

// Whether a call's polls and commands explain what has become of a job since an earlier fleet.
spec fn Fleet.accounts_for(
  self,
  job: Job<A>,
  earlier: Fleet<C, A>,
  commands: [Command<A>],
) -> Bool {
  @transcript.tally(job, commands).explains(earlier.is_running(job), @is_running(job))
}

// Whether a job's lane has a result just if a poll said that the job had ended.
spec fn Transcript.agrees_with(self, results: [Status], job: Job<A>) -> Bool {
  job.lane < results.size and (results[job.lane] != :running) == (@finishes(job) > 0)
}

// Whether a robot has a result for each job that has ended since an earlier fleet, and none for the
// others that it was running. If it wasn't working, it has the results that it had.
spec fn Fleet.has_kept_results(self, earlier: Fleet<C, A>, robot: Size) -> Bool {
  (earlier.mode_of(robot) == :working or @results == earlier.results) and every job: Job<A> {
    if job.robot == robot and earlier.is_running(job) {
      @transcript.agrees_with(@results_of(robot), job)
    }
  }
}

// Whether each running job has a lane, which no other job of its robot has.
spec fn Fleet.has_jobs_in_lanes(self) -> Bool {
  every job: Job<A> {
    if @is_running(job) {
      job.lane < @program.lanes_per_robot and every action: A {
        if @is_running(Job { ..job, action }) { identical(action, job.action) }
      }
    }
  }
}

// Whether the jobs of the robots from `from` up to `to` are accounted for, and nothing has been
// done with any other.
spec fn Fleet.accounts_for_range(
  self,
  from: Int,
  to: Int,
  earlier: Fleet<C, A>,
  old_commands: [Command<A>],
  commands: [Command<A>],
) -> Bool {
  every job: Job<A> {
    if from <= job.robot < to {
      @accounts_for(job, earlier, commands)
    } else {
      @transcript.tally(job, commands) == earlier.transcript.tally(job, old_commands)
    }
  }
}

// Whether the robots from `from` up to `to` have had their turns since an earlier fleet, and no
// others have.
spec fn Fleet.has_advanced(
  self,
  from: Int,
  to: Int,
  earlier: Fleet<C, A>,
  old_commands: [Command<A>],
  commands: [Command<A>],
) -> Bool {
  @has_asked_only(earlier, from, to)
    and @has_planned_only(earlier, from, to)
    and are_in_order(commands, to)
    and @accounts_for_range(from, to, earlier, old_commands, commands)
}

// The jobs in `these` that aren't in the same lane of `those`, from the last lane down to `lane`.
spec fn Program.only_in(
  self,
  robot: Size,
  these: [PointId?],
  those: [PointId?],
  lane: Int,
) -> [Job<A>] {
  claim every job in result { job.robot == robot }

  if not 0 <= lane < min(these.size, those.size) { return [] }
  later = @only_in(robot, these, those, lane + 1)
  if these[lane] is some(id) and these[lane] != those[lane] and @job_at(robot, id) is some(job) {
    later + [job]
  } else {
    later
  }
}

spec fn cancels_and_starts<A: Plain>(left: [Job<A>], begun: [Job<A>]) -> [Command<A>] {
  left.map(job => Command<A>.cancel(job)) + begun.map(job => Command<A>.start(job))
}
