// The run command: plays a script against a store, and saves and prints what happens.
import cli
import io
import ./report
import ./script { Step, Ticks }
import ./sealed
import ./source { Source }
import ./store { Writer }
import ./view { View }
import ./world { World }

type RecordCount = Int where it >= 1

pub data Options {
  trace: Bool,                         // print every message, correction and row
  until: Ticks?,                       // stop after this tick, and drop the messages in transit
  commit_every: RecordCount = 10_000,  // sync after at most this many changes and publications
}

pub Options is cli.Cli { until as "--until TICK" }

// Records and lines wait in memory for their commit, and one publication may have any number of
// rows. So a run also commits once this many bytes are waiting.
const max_waiting_bytes = 16 << 20

// Nothing is printed until it's durable, so no crash takes back what the user was told.
fn commit_and_print(edit writer: Writer, latest: View, edit unprinted: Text) {
  proved require writer.holds_view(latest)
  claim before io.write_stdout(_) { Writer.commit returned _ }
  claim writer.carries_on(old writer) and writer.holds_view(latest)
  claim every sources: List<Source> {
    if (old writer).holds(latest, sources) { writer.holds(latest, sources) }
  }

  writer.commit()
  io.write_stdout(unprinted)
  unprinted.clear()
  if writer.is_due_for_compaction() { writer.compact(copy latest) }
}

fn restart(edit world: World, top: io.Folder, identity: store.Identity) {
  claim world.carries_on(old world) and identical(world.sources, old world.sources)
  claim world.headquarters.view == old world.headquarters.view
  claim if succeeds { world.is_sending_just_the_unapplied() }

  saved = store.read_view(top, identity)
  if saved != world.headquarters.view {
    fail sealed.damaged(top, store.view_place, "it isn't the view that was just saved")
  }

  world.restart(saved)
}

// The writer is for this world's store, and is exact if the world is.
spec fn is_paired(writer: Writer, world: World) -> Bool {
  identical(writer.identity.schema, world.headquarters.schema)
    and writer.began_exact == world.began_exact
}

pub fn play(folder: Path, script_text: Str, options: Options) {
  claim never uses Stdout except [commit_and_print]

  var steps = List<Step>()
  var (contents, writer) = store.open_to_write(folder, found => {
    steps = script.parse(script_text, found.schema)
    script.check(steps, found.schema, found.sources)
  })

  store.Contents { schema, sources, view: saved } = take contents

  // One message can lead to several publications, so the world's own stamp may be further on.
  var stamp = copy saved.stamp, unprinted = ""
  var world = World(schema, sources, saved, steps)
  while world.next_time() is some(time) {
    // A restart would get back just the view that was published, and the sources as they are.
    invariant is_paired(writer, world) and writer.holds(world.headquarters.view, world.sources)

    if options.until is some(last_tick) and time > last_tick { break }

    spec before = world.sources
    events = world.advance()
    spec advanced = world
    for at, event in events {
      invariant is_paired(writer, world) and world.carries_on(advanced)
      invariant identical(world.sources, advanced.sources)
        and world.headquarters.view == advanced.headquarters.view
      invariant writer.holds(advanced.views[at], if at == 0 { before } else { advanced.sources })

      match event {
        :changed(notice) => writer.add_change(notice.source, copy notice.delta)
        :acted(:publish(publication)) => {
          writer.add_publication(copy publication)
          stamp[publication.source] = publication.through
        }
        :stopped => {
          commit_and_print(edit writer, world.headquarters.view, edit unprinted)
          restart(edit world, writer.top, writer.identity) catch failure {
            writer.check_unchanged()  // If that's the cause, it's reported as a commit would.
            fail failure
          }
        }
        else => {}  // Messages in transit and work in progress aren't saved.
      }

      if options.trace {
        unprinted.add("{time} {report.traced(schema, stamp, event)}\n")
      } else if event is :acted(:publish(publication)) {
        unprinted.add("{time} {report.published(schema, stamp, publication.delta)}\n")
      }
    }

    waiting_bytes = writer.uncommitted_bytes() + unprinted.size
    if writer.uncommitted_count >= options.commit_every or waiting_bytes >= max_waiting_bytes {
      commit_and_print(edit writer, world.headquarters.view, edit unprinted)
    }
  }

  commit_and_print(edit writer, world.headquarters.view, edit unprinted)
}
