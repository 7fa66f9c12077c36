// Two robots fetch orders. One runs low on charge on the way, and the other fumbles its first grip.
import behaviortree as bt

type Condition = battery_low | has_order
type Action = drive_to_shelf | grip | drive_to_packing | beep | dock | charge | wait_for_order

fn warehouse_tree() -> bt.Node<Condition, Action> {
  fetch: bt.Node<Condition, Action> = bt.sequence([
    bt.action(:drive_to_shelf),
    bt.retry(3, bt.action(:grip)),
    bt.race([bt.action(:drive_to_packing), bt.action(:beep)]),
  ])

  bt.priority(
    [
      bt.when(:battery_low, bt.sequence([bt.action(:dock), bt.action(:charge)])),
      bt.when(:has_order, fetch),
    ],
    otherwise: bt.action(:wait_for_order),
  )
}

// This stands in for the hardware.
data Robot { battery: Int, fumbles: Int, has_order: Bool = true }
type Floor { robots: List<Robot>, now: Int = 0, started_at: Map<bt.Job<Action>, Int> = Map() }

table ticks_for(action: Action) -> Int? {
  :drive_to_shelf or :drive_to_packing => 3
  :dock or :charge                     => 2
  :grip                                => 1
  :beep or :wait_for_order             => none  // These go on until they're canceled.
}

Floor is bt.World<Condition, Action> {
  fn holds(edit self, robot: Size, condition: Condition) -> Bool {
    match condition {
      :battery_low => @robots[robot].battery < 20
      :has_order => @robots[robot].has_order
    }
  }

  fn poll(edit self, job: bt.Job<Action>) -> bt.Status {
    ticks = ticks_for(job.action) else return :running
    started_at = @started_at.get(job) else panic("only a running job is polled")
    if @now < started_at + ticks { return :running }
    _ = @started_at.swap_remove(job)
    @robots[job.robot].finish(job.action)
  }
}

fn Robot.finish(edit self, action: Action) -> bt.Status {
  if action == :grip and @fumbles > 0 {
    @fumbles -= 1
    return :failed
  }

  if action == :charge { @battery = 100 }
  if action == :drive_to_packing { @has_order = false }
  :succeeded
}

fn main() {
  var fleet = bt.Fleet.new(bt.compile(warehouse_tree()), robots: 2)
  var floor = Floor {
    robots: [Robot { battery: 21, fumbles: 0 }, Robot { battery: 90, fumbles: 1 }],
  }

  Console.print("Each robot keeps {fleet.program.bytes_per_robot} bytes.")
  for now in 0..16 {
    floor.now = now
    for command in fleet.tick(edit floor) {
      match command {
        :start(job) => {
          floor.started_at[job] = now
          Console.print("tick {now}: robot {job.robot} starts {job.action}")
        }
        :cancel(job) => {
          _ = floor.started_at.swap_remove(job)
          Console.print("tick {now}: robot {job.robot} cancels {job.action}")
        }
      }
    }

    for edit robot in floor.robots { robot.battery -= 1 }
  }
}
