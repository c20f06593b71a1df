// The run command: plays a script against a store, and saves and prints what happens.
import cli
import io
import ./report
import ./schema { Schema }
import ./script { Step, Ticks }
import ./sealed
import ./source { Source }
import ./store { Writer }
import ./view { View }
import ./world { Event, Time, World }

type RecordCount = Int where it >= 1

pub data Options {
  trace: Bool,                         // print every message, correction and row
  until: Ticks?,                       // stop after this tick, and drop the messages in transit
  commit_every: RecordCount = 10_000,  // sync after at most this many changes and publications
}

pub Options is cli.Cli { until as "--until TICK" }

// The lines that a run has yet to print.
type Transcript {
  is_trace: Bool,

  // The view's, as of the last event. One message can lead to several publications, so the world's
  // own stamp may be further on.
  stamp: List<Int>,
  unprinted: Text = "",
}

fn Transcript.add(edit self, declared: Schema, time: Time, event: Event) {
  if event is :acted(:publish(publication)) { @stamp[publication.source] = publication.through }

  if @is_trace {
    @unprinted.add("{time} {report.traced(declared, @stamp, event)}\n")
  } else if event is :acted(:publish(publication)) {
    @unprinted.add("{time} {report.published(declared, @stamp, publication.delta)}\n")
  }
}

// Records and lines wait in memory for their commit, and one publication may have any number of
// rows. So a run also commits once this many bytes are waiting.
const max_waiting_bytes = 16 << 20

fn is_commit_due(writer: Writer, transcript: Transcript, options: Options) -> Bool {
  waiting_bytes = writer.uncommitted_bytes() + transcript.unprinted.size
  writer.uncommitted_count >= options.commit_every or waiting_bytes >= max_waiting_bytes
}

// Nothing is printed until it's durable, so no crash takes back what the user was told.
fn commit_and_print(edit writer: Writer, edit transcript: Transcript) {
  claim before io.write_stdout(_) { Writer.commit returned _ }

  writer.commit()
  io.write_stdout(transcript.unprinted)
  transcript.unprinted.clear()
}

// Brings the files and the output up to date, and keeps the view's log from growing without end.
fn checkpoint(edit writer: Writer, latest: View, edit transcript: Transcript) {
  proved require writer.holds_view(latest)
  claim writer.carries_on(old writer) and writer.holds_view(latest)
  claim every sources: List<Source> {
    if (old writer).holds(latest, sources) { writer.holds(latest, sources) }
  }

  commit_and_print(edit writer, edit transcript)
  if writer.is_due_for_compaction() { writer.compact(copy latest) }
}

// Reads the view back from the files, which have to give the one that was just saved.
fn read_back(writer: Writer, just_saved: View) -> View {
  claim if succeeds { result == just_saved }

  found = store.read_view(writer.top, writer.identity)
  if found != just_saved {
    fail sealed.damaged(writer.top, store.view_place, "it isn't the view that was just saved")
  }

  found
}

fn restart(edit world: World, writer: Writer) {
  claim world.carries_on(old world) and identical(world.sources, old world.sources)
  claim world.headquarters.view == old world.headquarters.view
  claim if succeeds { world.is_sending_just_the_unapplied() }

  saved = read_back(writer, world.headquarters.view) catch failure {
    writer.check_unchanged()  // If that's the cause, it's reported as a commit would.
    fail failure
  }

  world.restart(saved)
}

// The writer is for this world's store, and is exact if the world is.
spec fn is_paired(writer: Writer, world: World) -> Bool {
  identical(writer.identity.schema, world.headquarters.schema)
    and writer.began_exact == world.began_exact
}

// A restart would get back just the view that was published, and the sources as they are.
spec fn is_in_step(writer: Writer, world: World) -> Bool {
  is_paired(writer, world) and writer.holds(world.headquarters.view, world.sources)
}

// Makes the next thing happen, and passes its events on to the writer and the transcript.
fn advance(edit world: World, edit writer: Writer, edit transcript: Transcript) {
  proved require is_in_step(writer, world)
  claim if succeeds { is_in_step(writer, world) }

  spec before = world.sources
  events = world.advance()
  spec advanced = world
  for at, event in events {
    invariant is_paired(writer, world) and world.carries_on(advanced)
    invariant identical(world.sources, advanced.sources)
      and world.headquarters.view == advanced.headquarters.view
    invariant writer.holds(advanced.views[at], if at == 0 { before } else { advanced.sources })

    match event {
      :changed(notice) => writer.add_change(notice.source, copy notice.delta)
      :acted(:publish(publication)) => writer.add_publication(copy publication)
      :stopped => {
        checkpoint(edit writer, world.headquarters.view, edit transcript)
        restart(edit world, writer)
      }
      else => {}  // Messages in transit and work in progress aren't saved.
    }

    transcript.add(world.headquarters.schema, world.now, event)
  }
}

pub fn play(folder: Path, script_text: Str, options: Options) {
  claim never uses Stdout except [commit_and_print]

  var steps = List<Step>()
  var (contents, writer) = store.open_to_write(folder, found => {
    steps = script.parse(script_text, found.schema)
    script.check(steps, found.schema, found.sources)
  })

  store.Contents { schema: declared, sources, view: saved } = take contents
  var transcript = Transcript { is_trace: options.trace, stamp: copy saved.stamp }
  var world = World(declared, sources, saved, steps)
  while world.next_time() is some(time) {
    // So a checkpoint may come after any step.
    invariant is_in_step(writer, world)

    if options.until is some(last_tick) and time > last_tick { break }
    advance(edit world, edit writer, edit transcript)
    if is_commit_due(writer, transcript, options) {
      checkpoint(edit writer, world.headquarters.view, edit transcript)
    }
  }

  checkpoint(edit writer, world.headquarters.view, edit transcript)
}
