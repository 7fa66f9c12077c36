// One robot's random world. Two copies give the same answers if they're asked the same questions.
import random

pub type Result = running | succeeded | failed

pub type Surroundings {
  rng: random.Rng,
  pace: F64,            // How often facts change and actions finish, between ticks.
  pub fickleness: F64,  // How often giving an answer changes something.
  facts: List<Bool>,
  results: List<Result>,      // What each action would report, if it's running.
  has_changed: Bool = false,  // Whether a fact has, since `take_news`.
}

pub fn Surroundings.new(
  seed: u64,
  conditions: Size,
  actions: Size,
  pace: F64,
  fickleness: F64,
) -> Surroundings {
  var rng = random.new(seed)
  facts = List.filled_by(conditions, _ => rng.chance(0.5))
  Surroundings { rng, pace, fickleness, facts, results: List.filled(actions, Result.running) }
}

// Lets the time between two ticks pass.
pub fn Surroundings.move_on(edit self) {
  for condition in 0..@facts.size {
    if @rng.chance(@pace / 2.0) { @flip(condition) }
  }

  for action in 0..@results.size { @draw_result(action) }
}

pub fn Surroundings.holds(edit self, condition: Int) -> Bool {
  answer = @facts[condition]
  if @rng.chance(@fickleness) { @flip(condition) }
  answer
}

pub fn Surroundings.poll(edit self, action: Int) -> Result {
  answer = @results[action]
  if @rng.chance(@fickleness) {
    @flip(@rng.below(@facts.size))
    @draw_result(action)
  }

  answer
}

// Whether a fact has changed since the last call, or one of these actions has ended.
pub fn Surroundings.take_news(edit self, actions: [Int]) -> Bool {
  replace(edit @has_changed, false) or actions.any(action => @results[action] != :running)
}

fn Surroundings.flip(edit self, condition: Int) {
  @facts[condition] = not @facts[condition]
  @has_changed = true
}

fn Surroundings.draw_result(edit self, action: Int) {
  @results[action] = if not @rng.chance(@pace) {
    :running
  } else if @rng.chance(0.6) {
    :succeeded
  } else {
    :failed
  }
}
