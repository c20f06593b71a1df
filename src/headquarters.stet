// The view maintainer. It only sees messages, and never a source's table. Everything here but the
// view is lost in a restart, and is rebuilt from the notices that the sources send again.
import ./gaps
import ./inbox { Inbox }
import ./messages { Notice, Question, Reply, answers, describes }
import ./rows { Delta, Row, has_every_value, values_in }
import ./schema { Schema }
import ./sweep { Sweep, has_or_lacks, is_due, part_of }
import ./truth {
  History, Past, backs, edit_between, is_gap, is_in_join, matches_at, offer_between, offers,
}
import ./view { Publication, View }

part proofs/headquarters

// The `intrusions` were taken out of a source's reply, to bring it back from one position to
// another.
pub data Correction { source: Int, from: Int, back_to: Int, intrusions: Delta }

// All that it undoes happened after the view's position, and no later than the reply's.
pub spec fn Correction.is_true_to(self, history: History, stamp: [Int]) -> Bool {
  0 <= @source < history.size
    and stamp.get(@source) == @back_to
    and @back_to <= @from
    and every row, change in @intrusions {
      edit_between(history[@source], @back_to, @from, row) == change
    }
}

pub type Action = ask(Question) | correct(Correction) | publish(Publication)

type Stage = ready | asked(Question) | answered(Reply)

// Applies a source's notices up to `through`. There's one job at a time, so the other sources'
// positions in the stamp stand still while it runs. An optional source's job has no sweep until the
// source has counted its rows.
data Job { source: Int, through: Int, sweep: Sweep?, stage: Stage }

pub type Headquarters {
  pub readonly schema: Schema,
  pub readonly view: View,
  inboxes: List<Inbox>,
  job: Job? = none,
  next_turn: Int = 0,  // Sources take turns, so that a busy one can't hold the others back.
}
  claim @view.stamp.size == @schema.tables.size and @inboxes.size == @schema.tables.size
  claim every source in 0..@inboxes.size { @inboxes[source].applied == @view.stamp[source] }

// The view is exact, and all else that headquarters knows is true. It starts so from an exact view,
// and stays so for any messages that the sources really sent, in any order and any number of times.
pub spec fn Headquarters.is_true_to(self, history: History) -> Bool {
  history.size == @inboxes.size
    and @view.is_exact(@schema, history)
    and (every source in 0..@inboxes.size { @inboxes[source].is_true_to(history[source]) })
    and if @job is some(job) { job.is_true_to(@schema, history, @view.stamp) }
}

pub fn Headquarters.new(take schema: Schema, take view: View) -> Headquarters {
  require view.stamp.size == schema.tables.size
  claim identical(result.schema, old schema) and identical(result.view, old view)
  claim every history: History {
    if history.size == result.schema.tables.size and result.view.is_exact(result.schema, history) {
      result.is_true_to(history)
    }
  }

  inboxes = view.stamp.map(position => Inbox(position))
  Headquarters { schema, view, inboxes }
}

// Returns false if the notice is a repeat, which is ignored.
pub fn Headquarters.receive_notice(edit self, take notice: Notice) -> Bool {
  claim identical(@schema, old @schema) and identical(@view, old @view)
  claim every history: History {
    if (old self).is_true_to(history) and (old notice).is_from(history) { @is_true_to(history) }
  }

  @inboxes[notice.source].accept(notice.number, take notice.delta)
}

// Returns false if the reply is ignored, as one from before a restart may be. That's either because
// it's not for the open question, or because it lacks changes that the view has.
pub fn Headquarters.receive_reply(edit self, take reply: Reply) -> Bool {
  claim identical(@schema, old @schema) and identical(@view, old @view)
  claim every history: History {
    if (old self).is_true_to(history) and (old reply).is_from(history) { @is_true_to(history) }
  }

  edit job = @job else return false
  if job.stage is not :asked(question) or question != reply.question { return false }
  if reply.position < @view.stamp[reply.question.source] { return false }
  job.stage = :answered(reply)
  true
}

// Does the next piece of work. Returns none if nothing can be done until another message comes.
pub fn Headquarters.step(edit self) -> Action? {
  claim identical(@schema, old @schema)
  claim every history: History {
    if (old self).is_true_to(history) { @is_true_to(history) and @view.is_exact(@schema, history) }
  }

  // The publications are the only changes to the view, so replaying them gives it back.
  claim if result is some(:publish(publication)) {
    @view.follows(old @view, publication)
  } else {
    identical(@view, old @view)
  }

  claim if result is some(:correct(correction)) {
    every history: History {
      if (old self).is_true_to(history) { correction.is_true_to(history, @view.stamp) }
    }
  }

  if @job is none { @start_job() }
  match (try @job).stage {
    :ready => @ask_or_publish()
    :asked(_) => none
    :answered(_) => @join_reply()
  }
}

// Takes all that's waiting from the next source that has something to apply.
fn Headquarters.start_job(edit self) {
  claim identical(@schema, old @schema) and identical(@view, old @view)
  claim every history: History {
    if (old self).is_true_to(history) { @is_true_to(history) }
  }

  for offset in 0..@inboxes.size {
    source = (@next_turn + offset) % @inboxes.size
    inbox = @inboxes[source]
    if inbox.received > inbox.applied {
      @job = Job(@schema, source, inbox, proof_only(@view.stamp))
      @next_turn = source + 1
      return
    }
  }
}

fn Headquarters.ask_or_publish(edit self) -> Action {
  claim identical(@schema, old @schema)
  claim every history: History {
    if (old self).is_true_to(history) { @is_true_to(history) }
  }

  claim result is :ask(_) | :publish(_)
  claim if result is :publish(publication) {
    @view.follows(old @view, publication)
  } else {
    identical(@view, old @view)
  }

  var job = @job.take() else panic("there's no job")
  if job.next_question(@schema, @inboxes[job.source]) is some(question) {
    job.stage = :asked(question)
    @job = job
    return :ask(question)
  }

  sweep = take job.sweep else panic("a job with no sweep has a question")
  spec finished = sweep
  publication = Publication {
    source: job.source,
    after: @view.stamp[job.source],
    through: job.through,
    delta: sweep.delta,
  }

  if not @view.apply(publication) { panic("a sweep's result doesn't fit the view") }
  prove every history: History {
    if (old self).is_true_to(history) { @view.is_exact(@schema, history) }
  } by {
    if (old self).is_true_to(history) {
      publishing_is_exact(finished, publication, @schema, history, old @view, @view)
    }
  }

  @inboxes[job.source].mark_applied(job.through)
  :publish(publication)
}

// Returns none if the reply has overtaken notices that it includes, and has to wait for them.
fn Headquarters.join_reply(edit self) -> Action? {
  claim identical(@schema, old @schema) and identical(@view, old @view)
  claim every history: History {
    if (old self).is_true_to(history) { @is_true_to(history) }
  }

  claim result is none | some(:correct(_))

  // Of the rows that were asked for, it undoes just what happened between the view's position and
  // the reply's.
  claim if result is some(:correct(correction))
      and old @job is some(job)
      and job.stage is :answered(reply) {
    source = reply.question.source
    every history: History {
      if (old self).is_true_to(history) {
        every row: Row {
          correction.intrusions.get(row)
            == if reply.question.asks_for(row) {
              edit_between(history[source], @view.stamp[source], reply.position, row)
            } else {
              none
            }
        }
      }
    }
  }

  claim if result is some(:correct(correction)) {
    every history: History {
      if (old self).is_true_to(history) { correction.is_true_to(history, @view.stamp) }
    }
  }

  edit job = @job else panic("there's no job")
  :answered(waiting) = job.stage else panic("there's no reply")
  source = waiting.question.source
  inbox = @inboxes[source]
  if waiting.position > inbox.received { return none }

  intrusions = inbox.intrusions(waiting)
  :answered(reply) = replace(edit job.stage, :ready) else panic("there's no reply")
  from = reply.position
  if reply.question.wants_counts {
    job.take_counts(@schema, inbox, reply, intrusions, proof_only(@view.stamp))
  } else {
    job.take_rows(@schema, reply, intrusions, proof_only(@view.stamp))
  }

  :correct(Correction { source, from, back_to: inbox.applied, intrusions })
}

fn Job.new(schema: Schema, source: Int, inbox: Inbox, stamp: ProofOnly<List<Int>>) -> Job {
  claim every history: History {
    if inbox_is_true(inbox, source, schema, history, stamp) {
      result.is_true_to(schema, history, stamp)
    }
  }

  through = inbox.received
  if schema.tables[source].is_optional {
    return Job { source, through, sweep: none, stage: :ready }
  }

  changed = inbox.net_change(through)
  sweep = Sweep(schema, source, changed)
  prove every history: History {
    if inbox_is_true(inbox, source, schema, history, stamp) {
      is_swept(sweep, source, through, schema, history, stamp)
    }
  } by {
    starting_is_swept(sweep, changed, source, through, schema, history, stamp)
  }

  Job { source, through, sweep, stage: :ready }
}

// Returns none if the sweep is finished.
fn Job.next_question(self, schema: Schema, inbox: Inbox) -> Question? {
  sweep = @sweep else return gaps.question_about(schema, @source, inbox.net_change(@through))
  sweep.next_question(schema)
}

// Corrects the changed source's own counts, which say what its change does to the gaps.
fn Job.take_counts(
  edit self,
  schema: Schema,
  inbox: Inbox,
  take reply: Reply,
  intrusions: Delta,
  stamp: ProofOnly<List<Int>>,
) {
  claim every history: History {
    if (old self).can_take(old reply, intrusions, schema, history, stamp)
        and (old reply).question.wants_counts
        and inbox_is_true(inbox, (old reply).question.source, schema, history, stamp) {
      @is_true_to(schema, history, stamp)
    }
  }

  spec sent = reply
  var counts = take reply.counts, changed = inbox.net_change(@through)
  spec plain = changed
  rows.undo_counts(edit counts, reply.question.columns, intrusions)
  gaps.add_edits(edit changed, schema, reply.question, counts)
  sweep = Sweep(schema, @source, changed)
  prove every history: History {
    if (old self).can_take(sent, intrusions, schema, history, stamp)
        and sent.question.wants_counts
        and inbox_is_true(inbox, sent.question.source, schema, history, stamp) {
      is_swept(sweep, @source, @through, schema, history, stamp)
    }
  } by {
    (past, applied) = (history[@source], stamp[@source])
    gaps.counts_are_corrected(
      counts, sent.counts, intrusions, sent.question, past, applied, sent.position,
    )
    gaps.gaps_are_exact(changed, plain, schema, sent.question, counts, past, applied, @through)
    starting_is_swept(sweep, changed, @source, @through, schema, history, stamp)
  }

  @sweep = sweep
}

// Corrects another source's rows, and joins them.
fn Job.take_rows(
  edit self,
  schema: Schema,
  take reply: Reply,
  intrusions: Delta,
  stamp: ProofOnly<List<Int>>,
) {
  claim every history: History {
    if (old self).can_take(old reply, intrusions, schema, history, stamp)
        and not (old reply).question.wants_counts {
      @is_true_to(schema, history, stamp)
    }
  }

  edit sweep = @sweep else panic("a job with no sweep only asks for counts")
  source = reply.question.source
  spec sent = reply
  var answer = take reply.rows
  rows.undo(edit answer, intrusions)
  spec before = sweep
  spec corrected = answer
  if schema.must_match(sweep.heard, source) {
    sweep.join(schema, source, answer)
  } else {
    sweep.join_optional(schema, source, answer)
  }

  prove every history: History {
    if (old self).can_take(sent, intrusions, schema, history, stamp)
        and not sent.question.wants_counts {
      is_swept(sweep, (old self).source, (old self).through, schema, history, stamp)
    }
  } by {
    answering_is_swept(
      before,
      sweep,
      sent.question,
      corrected,
      (old self).source,
      (old self).through,
      schema,
      history,
      stamp,
    )
  }
}
