// Drives a network at random, in continuous time, by Gillespie's method: each thing that can happen
// has a rate, and the next is drawn in proportion. A node wakes once in a unit of time, on average.
import random
import ./group { Group }
import ./message { Message, NodeId }
import ./network { Network, are_votes_same, due }

pub type Chance = F64 where 0.0 <= it < 1.0, "has to be at least 0 and less than 1"

// The bounds keep every rate finite.
pub type Span = F64 where 1e-100 <= it <= 1e100, "has to be positive, from 1e-100 to 1e100"

pub data Conditions {
  loss: Chance,         // of each copy of a message
  duplication: Chance,  // of each message
  delay: Span,          // a message's mean time on the wire
  crash_rate: Chance,   // for each node in a unit of time, while it's up
  downtime: Span,       // the mean time until a crashed node is back
}

pub table CrashPoint | phrase: Str {
  before_saving      | "before saving"
  before_sending     | "between saving and sending"
  after_sending      | "after sending"
}

pub type Event =
  | sent(Message)
  | duplicated(Message)
  | delivered(Message)
  | lost(Message)
  | crashed(NodeId, CrashPoint)
  | restarted(NodeId)

// A failing node crashes partway through its next step, which is where a crash could do harm.
type Health = up | failing(CrashPoint) | down

type Cause = node_wakes | collector_wakes | message_arrives | node_fails | node_restarts

pub type Simulation {
  pub readonly group: read Group,
  pub readonly conditions: Conditions,
  rng: random.Rng,
  pub readonly network: Network,
  health: List<Health>,
  down: List<NodeId> = [],
  pub readonly time: F64 = 0.0,
  next_step_at: F64 = 0.0,
  pub readonly events: List<Event> = [],  // of the latest step
}
  // The total that the network keeps is that of the group's votes.
  claim @network.original == @group.votes()
  claim every method { @group == old @group }
  // Nodes only meet their contacts.
  claim every sent in @network.wire {
    if sent is :offer(offer) { is_contact(@group, offer.from, offer.to) }
  }
  claim every opener in @network.nodes {
    if opener.waiting_for is some(partner) { is_contact(@group, opener.id, partner) }
  }

spec fn is_contact(group: Group, id: NodeId, other: NodeId) -> Bool {
  id < group.members.size and group.members[id].contacts.has(other)
}

pub fn Simulation.new(group: Group, conditions: Conditions, seed: i128) -> Simulation {
  claim result.group == group

  var simulation = Simulation {
    group,
    conditions,
    rng: random.new(seed),
    network: Network(group.votes()),
    health: List.filled(group.members.size, :up),
  }

  simulation.schedule_step()
  simulation
}

// Whether a step began by delivering an offer from this node, or to it.
spec fn has_met(events: [Event], id: Int) -> Bool {
  events.first() is some(:delivered(:offer(offer))) and (id == offer.from or id == offer.to)
}

// Takes one step. Returns false if the result is certified, or the time reaches `limit` first.
pub fn Simulation.step(edit self, limit: F64) -> Bool {
  // No vote changes without an event to say so.
  claim every id in 0..@network.nodes.size {
    due(@network.nodes, id) == due(old @network.nodes, id) or (result and has_met(@events, id))
  }

  // A pause changes nothing but the time that's shown. It doesn't even draw a random number.
  claim result or identical(self, Simulation { ..old self, time: @time })

  if @network.collector.verdict is not none { return false }
  if @next_step_at > limit {
    @time = limit
    return false
  }

  @time = @next_step_at
  @events.clear()
  cause = @rng.weighted(@rates()) else panic("the collector's rate is never 0")
  match Cause.all[cause] {
    :node_wakes => @wake_node()
    :collector_wakes => @wake_collector()
    :message_arrives => @deliver_message()
    :node_fails => @fail_node()
    :node_restarts => @restart_node()
  }

  @schedule_step()
  true
}

fn Simulation.rates(self) -> [F64; 5] {
  var rates = [0.0; 5]
  for cause in Cause.all {
    rates[Int(cause)] = match cause {
      :node_wakes => F64(@health.size)
      :collector_wakes => 1.0
      :message_arrives => F64(@network.wire.size) / @conditions.delay
      :node_fails => F64(@health.size) * @conditions.crash_rate
      :node_restarts => F64(@down.size) / @conditions.downtime
    }
  }

  rates
}

fn Simulation.schedule_step(edit self) {
  @next_step_at = @time - (1.0 - @rng.float()).ln() / @rates().sum()
}

fn Simulation.wake_node(edit self) {
  claim are_votes_same(@network.nodes, old @network.nodes)

  id = @rng.below(@health.size)
  contact = @rng.choice(@group.members[id].contacts) else return  // A lone node has nobody to meet.
  if not @begin_node_step(id) { return }
  first_new = @network.wire.size
  @network.wake(id, contact)
  @end_node_step(id, first_new)
}

fn Simulation.wake_collector(edit self) {
  claim are_votes_same(@network.nodes, old @network.nodes)

  first_new = @network.wire.size
  @network.wake_collector()
  @send(first_new)
}

fn Simulation.deliver_message(edit self) {
  proved require @events.is_empty()
  claim every id in 0..@network.nodes.size {
    due(@network.nodes, id) == due(old @network.nodes, id) or has_met(@events, id)
  }

  at = @rng.below(@network.wire.size)
  arrival = @network.wire[at]
  recipient = arrival.recipient()
  if @rng.chance(@conditions.loss) or (recipient is some(id) and not @begin_node_step(id)) {
    @lose(at)
    return
  }

  first_new = @network.wire.size - 1
  @network.deliver(at)
  @events.push(:delivered(arrival))
  if recipient is some(id) { @end_node_step(id, first_new) }
}

// Returns false if the node is down, or crashes before it has saved anything.
fn Simulation.begin_node_step(edit self, id: NodeId) -> Bool {
  if @health[id] == :failing(:before_saving) { @crash(id, :before_saving) }
  @health[id] != :down
}

// The messages that the step made are on the wire from `first_new` on.
fn Simulation.end_node_step(edit self, id: NodeId, first_new: Size) {
  claim are_votes_same(@network.nodes, old @network.nodes)
  claim if old @events.size > 0 { @events.first() == (old @events).first() }

  if @health[id] == :failing(:before_sending) {
    for at in reverse first_new..@network.wire.size { @network.lose(at) }
  } else {
    @send(first_new)
  }

  if @health[id] is :failing(point) { @crash(id, point) }
}

fn Simulation.send(edit self, first_new: Size) {
  claim are_votes_same(@network.nodes, old @network.nodes)
  claim if old @events.size > 0 { @events.first() == (old @events).first() }

  end = @network.wire.size
  for at in first_new..end {
    @events.push(:sent(@network.wire[at]))
    if @rng.chance(@conditions.duplication) {
      @network.duplicate(at)
      @events.push(:duplicated(@network.wire[at]))
    }
  }
}

fn Simulation.lose(edit self, at: Size) {
  @events.push(:lost(@network.wire[at]))
  @network.lose(at)
}

fn Simulation.fail_node(edit self) {
  id = @rng.below(@health.size)
  point = CrashPoint.all[@rng.below(CrashPoint.all.size)]
  if @health[id] == :up { @health[id] = :failing(point) }
}

fn Simulation.crash(edit self, id: NodeId, point: CrashPoint) {
  @network.crash(id)
  @health[id] = :down
  @down.push(id)
  @events.push(:crashed(id, point))
}

fn Simulation.restart_node(edit self) {
  id = @down.swap_remove(@rng.below(@down.size))
  @health[id] = :up
  @events.push(:restarted(id))
}
