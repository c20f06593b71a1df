// Plays a script: the sources, headquarters and the messages in transit between them. Time is only
// a count of ticks, so a run never waits and always goes the same way. Nothing here is saved. The
// caller is told each event, and saves what has to last.
import ./headquarters { Action, Headquarters }
import ./messages { Notice, Question, Reply }
import ./schema { Schema }
import ./script { Instruction, MessageKind, Step, Ticks }
import ./source { Source, have_lived, is_join_of }
import ./truth { History }
import ./view { View }

// It's wider than a script's ticks, so that no sum of delays can overflow.
pub type Time = i128

pub type Event =
  | changed(Notice)
  | answered(source: Int, position: Int, row_count: Int)
  | counted(source: Int, position: Int, key_count: Int)
  | notice_arrived(source: Int, number: Int, is_new: Bool)
  | reply_arrived(source: Int, position: Int, is_wanted: Bool)
  | acted(Action)
  | stopped  // Headquarters has lost its memory, and the caller has to `restart` it.

// Only a publication changes the view.
pub spec fn Event.leads(self, before: View, after: View) -> Bool {
  if self is :acted(:publish(publication)) {
    after.follows(before, publication)
  } else {
    identical(after, before)
  }
}

// A change or a stop comes with no other event.
pub spec fn Event.is_scripted(self) -> Bool { self is :changed(_) | :stopped }

// The sources have made the change that these events tell of, if there is one, and no other.
pub spec fn tell_changes(events: [Event], before: [Source], after: [Source]) -> Bool {
  after.size == before.size and every source in 0..after.size {
    if events.size == 1 and events[0] is :changed(notice) and notice.source == source {
      identical(after[source].changes, before[source].changes + [notice.delta])
    } else {
      identical(after[source].changes, before[source].changes)
    }
  }
}

// A notice's rows are read from its source when it arrives, so those in transit share them.
type Message = notice(source: Int, number: Int) | question(Question) | reply(Reply)

// `serial` counts the messages sent, so that those due at the same tick arrive in that order.
data Delivery { due: Time, serial: Int, message: Message }

fn is_sooner(a: Delivery, b: Delivery) -> Bool { (a.due, a.serial) < (b.due, b.serial) }

pub type World {
  pub readonly now: Time = 0,
  pub readonly sources: List<Source>,
  pub readonly headquarters: Headquarters,
  steps: Deque<Step>,
  delays: Map<(Int, MessageKind), Ticks> = Map(),
  in_transit: Heap<Delivery> = Heap(),
  sent_count: Int = 0,
  pub readonly began_exact: ProofOnly<Bool>,  // Its first view was the join of its first sources.

  // The view before each event of the last `advance`, and then after them all.
  pub readonly views: ProofOnly<List<View>> = proof_only([]),
}
  claim @sources.size == @headquarters.schema.tables.size

  // Headquarters and every message in transit are true to what these sources really did.
  claim every history: History {
    if @began_exact and have_lived(@sources, history) {
      @headquarters.is_true_to(history)
        and every delivery in @in_transit.items() { delivery.message.is_from(history) }
    }
  }

// Only a reply states anything while it's in transit, so no other message can be false.
spec fn Message.is_from(self, history: History) -> Bool {
  match self {
    :notice(_, _) | :question(_) => true
    :reply(reply) => reply.is_from(history)
  }
}

// Nothing changes the schema, or what the world began from.
pub spec fn World.carries_on(self, before: World) -> Bool {
  identical(@headquarters.schema, before.headquarters.schema) and @began_exact == before.began_exact
}

spec fn World.has_only_sent_since(self, before: World) -> Bool {
  identical(@sources, before.sources)
    and identical(@headquarters, before.headquarters)
    and @began_exact == before.began_exact
}

// The notice of this change is in transit.
spec fn World.is_sending(self, source: Int, number: Int) -> Bool {
  any delivery in @in_transit.items() { delivery.message.announces(source, number) }
}

spec fn Message.announces(self, source: Int, number: Int) -> Bool {
  self is :notice(from, sent) and from == source and sent == number
}

// The source has made this change, and it's after the view's stamp.
spec fn World.is_unapplied(self, source: Int, number: Int) -> Bool {
  0 <= source < @sources.size
    and @headquarters.view.stamp[source] < number <= @sources[source].changes.size
}

pub spec fn World.is_sending_just_the_unapplied(self) -> Bool {
  every source: Int {
    every number: Int { @is_sending(source, number) == @is_unapplied(source, number) }
  }
}

spec fn World.vouches_for(self, message: Message) -> Bool {
  every history: History {
    if @began_exact and have_lived(@sources, history) { message.is_from(history) }
  }
}

// The tables that the sources really had are one such history, so the view is their join.
pub proof fn view_is_the_join(world: World) {
  require world.began_exact
  claim world.headquarters.view.is_exact(
    world.headquarters.schema,
    world.sources.map(source => source.past),
  )
}

// The steps must have passed `script.check`, and the view can't be ahead of a source.
pub fn World.new(
  take schema: Schema,
  take sources: List<Source>,
  take view: View,
  take steps: List<Step>,
) -> World {
  require sources.size == schema.tables.size
  claim identical(result.sources, old sources) and identical(result.headquarters.view, old view)
  claim identical(result.headquarters.schema, old schema)
  claim result.is_sending_just_the_unapplied()
  claim result.began_exact == is_join_of(old view, old schema, old sources)

  spec is_exact = is_join_of(view, schema, sources)
  var queue = Deque<Step>()
  for step in take steps { queue.push_back(step) }
  var world = World {
    sources,
    headquarters: Headquarters(schema, view),
    steps: queue,
    began_exact: proof_only(is_exact),
  }

  world.resend_unapplied()
  world
}

// Starts headquarters again from the view that was saved.
pub fn World.restart(edit self, take saved: View) {
  proved require saved == @headquarters.view
  claim @carries_on(old self) and identical(@sources, old @sources)
  claim identical(@headquarters.view, old saved) and @is_sending_just_the_unapplied()

  @headquarters = Headquarters(@headquarters.schema, saved)
  @resend_unapplied()
}

// Replaces all that's in transit, so that restarts can't pile messages up behind a slow link. A
// notice that was on its way arrives no later than it would have, so they can't hold it back
// either.
fn World.resend_unapplied(edit self) {
  claim @has_only_sent_since(old self) and @is_sending_just_the_unapplied()

  var was_due = Map<(Int, Int), Time>()
  for delivery in @in_transit.unordered() {
    :notice(source, number) = delivery.message else continue
    edit soonest = was_due.get_or_insert((source, number), delivery.due)
    soonest = min(soonest, delivery.due)
  }

  @in_transit.clear()
  for source in 0..@sources.size {
    applied = @headquarters.view.stamp[source]
    for position in applied..@sources[source].position() {
      invariant every from: Int {
        every sent: Int {
          @is_sending(from, sent)
            == (@is_unapplied(from, sent)
              and (from < source or (from == source and sent <= position)))
        }
      }

      number = position + 1
      @send(:notice(source: source, number: number), no_later_than: was_due.get((source, number)))
    }
  }
}

fn World.send(edit self, take message: Message, no_later_than: Time? = none) {
  proved require @vouches_for(message)
  claim @has_only_sent_since(old self)
  claim every source: Int {
    every number: Int {
      @is_sending(source, number)
        == ((old self).is_sending(source, number) or (old message).announces(source, number))
    }
  }

  link: (Int, MessageKind) = match message {
    :notice(source, _) => (source, :notice)
    :question(question) => (question.source, :question)
    :reply(reply) => (reply.question.source, :reply)
  }

  delay = @delays.get(link) else 0  // A link has no delay until the script gives it one.
  due = min(@now + delay, no_later_than else Time.max_value())
  @in_transit.push(Delivery { due, serial: @sent_count, message }, is_sooner)
  @sent_count += 1
}

// Returns when the next thing happens, or none if the script is over and all is quiet.
pub fn World.next_time(self) -> Time? {
  due = @in_transit.peek()?.due
  step = @steps.first() else return due
  min(Time(step.tick), due else step.tick)
}

// The event leads from one view to the next, which is exact. If it's a correction, it undoes
// nothing that the view has applied, or that came after the reply.
pub spec fn World.accounts_for(self, event: Event, before: View, after: View) -> Bool {
  event.leads(before, after) and every history: History {
    if @began_exact and have_lived(@sources, history) {
      after.is_exact(@headquarters.schema, history)
        and if event is :acted(:correct(correction)) {
          correction.is_true_to(history, before.stamp)
        }
    }
  }
}

// Makes the next thing happen. Within a tick, the script's steps come before any message arrives.
pub fn World.advance(edit self) -> List<Event> {
  claim @carries_on(old self) and tell_changes(result, old @sources, @sources)
  claim result.size == 1 or every event in result { not event.is_scripted() }
  claim @views.size == result.size + 1
    and identical(@views[0], old @headquarters.view)
    and identical(@views[result.size], @headquarters.view)
    and every at in 0..result.size { @accounts_for(result[at], @views[at], @views[at + 1]) }

  @now = @next_time() else panic("nothing is left to happen")
  if @steps.first()?.tick is some(tick) and tick == @now {
    step = @steps.pop_front() else panic("the step was just seen")
    events = @follow(take step.instruction)
    @views = proof_only(range_list(0, events.size + 1).map(_ => @headquarters.view))
    return events
  }

  delivery = @in_transit.pop(is_sooner) else panic("a message is due")
  var events: List<Event> = [@deliver(take delivery.message)]
  spec var views: List<View> = [@headquarters.view, @headquarters.view]
  while @headquarters.step() is some(action) {
    invariant @carries_on(old self) and tell_changes([], old @sources, @sources)
    invariant every event in events { not event.is_scripted() }
    invariant views.size == events.size + 1
      and identical(views[0], old @headquarters.view)
      and identical(views[events.size], @headquarters.view)
    invariant every at in 0..events.size { @accounts_for(events[at], views[at], views[at + 1]) }

    if action is :ask(question) { @send(:question(question)) }
    events.push(:acted(action))
    spec views += [@headquarters.view]
  }

  @views = proof_only(views)
  events
}

fn World.follow(edit self, take instruction: Instruction) -> List<Event> {
  claim @carries_on(old self) and identical(@headquarters, old @headquarters)
  claim tell_changes(result, old @sources, @sources)
  claim result.size <= 1 and every event in result { event.is_scripted() }

  match take instruction {
    :change(notice) => {
      // An earlier run made it.
      if notice.number <= @sources[notice.source].position() { return [] }
      if not @sources[notice.source].change(notice.delta) { panic("the script wasn't checked") }
      @send(:notice(source: notice.source, number: notice.number))
      return [:changed(notice)]
    }
    :delay(source, kind, ticks) => @delays[(source, kind)] = ticks
    :resend(source, number) => @send(:notice(source: source, number: number))
    :restart => return [:stopped]
  }

  []
}

fn World.deliver(edit self, take message: Message) -> Event {
  proved require @vouches_for(message)
  claim @carries_on(old self) and identical(@headquarters.view, old @headquarters.view)
  claim tell_changes([], old @sources, @sources)
  claim not result.is_scripted() and result is not :acted(_)

  match take message {
    :notice(source, number) => {
      notice = Notice { source, number, delta: @sources[source].changes[number - 1] }
      :notice_arrived(source: source, number: number, is_new: @headquarters.receive_notice(notice))
    }
    :question(question) => {
      source = question.source
      reply = @sources[source].answer(question)
      event: Event = if reply.question.wants_counts {
        :counted(source: source, position: reply.position, key_count: reply.question.keys.size)
      } else {
        :answered(source: source, position: reply.position, row_count: reply.rows.size)
      }

      @send(:reply(reply))
      event
    }
    :reply(reply) => {
      (source, position) = (reply.question.source, reply.position)
      :reply_arrived(
        source: source,
        position: position,
        is_wanted: @headquarters.receive_reply(reply),
      )
    }
  }
}
