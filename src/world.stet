// Plays a script: the sources, headquarters and the messages in transit between them. Time is only
// a count of ticks, so a run never waits and always goes the same way. Nothing here is saved. The
// caller is told each event, and saves what has to last.
import ./headquarters { Action, Headquarters }
import ./messages { Notice, Question, Reply }
import ./schema { Schema }
import ./script { Instruction, MessageKind, Step, Ticks }
import ./source { Source }
import ./view { View }

// It's wider than a script's ticks, so that no sum of delays can overflow.
pub type Time = i128

pub type Event =
  | changed(Notice)
  | answered(source: Int, position: Int, row_count: Int)
  | notice_arrived(source: Int, number: Int, is_new: Bool)
  | reply_arrived(source: Int, position: Int, is_wanted: Bool)
  | acted(Action)
  | stopped  // Headquarters has lost its memory, and the caller has to `restart` it.

type Message = notice(Notice) | question(Question) | reply(Reply)

// `serial` counts the messages sent, so that those due at the same tick arrive in that order.
data Delivery { due: Time, serial: Int, message: Message }

fn is_sooner(a: Delivery, b: Delivery) -> Bool { (a.due, a.serial) < (b.due, b.serial) }

pub type World {
  pub readonly now: Time = 0,
  pub readonly sources: List<Source>,
  pub readonly headquarters: Headquarters,
  steps: Deque<Step>,
  delays: Map<(Int, MessageKind), Ticks> = Map(),
  in_transit: Heap<Delivery> = Heap(),
  sent_count: Int = 0,
}

// The steps must have passed `script.check`, and the view can't be ahead of a source.
pub fn World.new(
  take schema: Schema,
  take sources: List<Source>,
  take view: View,
  take steps: List<Step>,
) -> World {
  var queue = Deque<Step>()
  for step in take steps { queue.push_back(step) }
  var world = World { sources, headquarters: Headquarters(schema, view), steps: queue }
  world.resend_unapplied()
  world
}

// Starts headquarters again from the view that was saved. Messages in transit still arrive.
pub fn World.restart(edit self, take saved: View) {
  @headquarters = Headquarters(@headquarters.schema, saved)
  @resend_unapplied()
}

fn World.resend_unapplied(edit self) {
  for source in 0..@sources.size {
    applied = @headquarters.view.stamp[source]
    for position in applied..@sources[source].position() { @announce(source, position + 1) }
  }
}

fn World.announce(edit self, source: Int, number: Int) {
  @send(:notice(Notice { source, number, delta: @sources[source].changes[number - 1] }))
}

fn World.send(edit self, take message: Message) {
  link: (Int, MessageKind) = match message {
    :notice(notice) => (notice.source, :notice)
    :question(question) => (question.source, :question)
    :reply(reply) => (reply.question.source, :reply)
  }

  delay = @delays.get(link) else 0  // A link has no delay until the script gives it one.
  @in_transit.push(Delivery { due: @now + delay, serial: @sent_count, message }, is_sooner)
  @sent_count += 1
}

// Returns when the next thing happens, or none if the script is over and all is quiet.
pub fn World.next_time(self) -> Time? {
  due = @in_transit.peek()?.due
  step = @steps.first() else return due
  min(Time(step.tick), due else step.tick)
}

// Makes the next thing happen. Within a tick, the script's steps come before any message arrives.
pub fn World.advance(edit self) -> List<Event> {
  @now = @next_time() else panic("nothing is left to happen")
  if @steps.first()?.tick is some(tick) and tick == @now {
    step = @steps.pop_front() else panic("the step was just seen")
    return @follow(take step.instruction)
  }

  delivery = @in_transit.pop(is_sooner) else panic("a message is due")
  var events: List<Event> = [@deliver(take delivery.message)]
  while @headquarters.step() is some(action) {
    if action is :ask(question) { @send(:question(question)) }
    events.push(:acted(action))
  }

  events
}

fn World.follow(edit self, take instruction: Instruction) -> List<Event> {
  match take instruction {
    :change(notice) => {
      // An earlier run made it.
      if notice.number <= @sources[notice.source].position() { return [] }
      if not @sources[notice.source].change(notice.delta) { panic("the script wasn't checked") }
      @announce(notice.source, notice.number)
      return [:changed(notice)]
    }
    :delay(source, kind, ticks) => @delays[(source, kind)] = ticks
    :resend(source, number) => @announce(source, number)
    :restart => return [:stopped]
  }

  []
}

fn World.deliver(edit self, take message: Message) -> Event {
  match take message {
    :notice(notice) => {
      (source, number) = (notice.source, notice.number)
      :notice_arrived(source: source, number: number, is_new: @headquarters.receive_notice(notice))
    }
    :question(question) => {
      source = question.source
      reply = @sources[source].answer(question)
      event = Event.answered(source: source, position: reply.position, row_count: reply.rows.size)
      @send(:reply(reply))
      event
    }
    :reply(reply) => {
      (source, position) = (reply.question.source, reply.position)
      :reply_arrived(
        source: source,
        position: position,
        is_wanted: @headquarters.receive_reply(reply),
      )
    }
  }
}
