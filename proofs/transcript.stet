part of behaviortree

// What a transcript notes is what the world was asked, and the world's answer is the one that's
// used. A claim can't name the calls of a trait's member, so these name those of one world, which a
// transcript can't tell from any other.

// It gives whatever answers it holds.
// allow(unread): It's here for its methods' claims.
type Witness { answers: List<Bool>, statuses: List<Status> }

Witness is World<Int, Int> {
  fn holds(edit self, _robot: Size, _condition: Int) -> Bool { @answers.pop() else false }
  fn poll(edit self, _job: Job<Int>) -> Status { @statuses.pop() else :running }
}

fn Witness.be_polled(edit self, job: Job<Int>, edit transcript: Transcript<Int, Int>) -> Status {
  claim Witness.poll.calls.size == 1 and Witness.holds never called
  claim every Witness.poll(_, asked) returned answer { asked == job and answer == result }

  transcript.poll(job, edit self)
}

fn Witness.be_rechecked(
  edit self,
  robot: Size,
  condition: Int,
  edit transcript: Transcript<Int, Int>,
) -> Bool {
  claim Witness.holds.calls.size == 1 and Witness.poll never called
  claim every Witness.holds(_, asked_robot, asked_condition) returned answer {
    asked_robot == robot and asked_condition == condition and answer == result
  }

  transcript.recheck(robot, condition, edit self)
}
