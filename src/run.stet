// The run command: plays a script against a store, and saves and prints what happens.
import cli
import io
import ./report
import ./script { Ticks }
import ./sealed
import ./store { Writer }
import ./view { View }
import ./world { World }

type RecordCount = Int where it >= 1

pub data Options {
  trace: Bool,                         // print every message, correction and row
  until: Ticks?,                       // stop after this tick, and drop the messages in transit
  commit_every: RecordCount = 10_000,  // sync to disk after this many changes and publications
}

pub Options is cli.Cli { until as "--until TICK" }

// Nothing is printed until it's durable, so no crash takes back what the user was told.
fn commit_and_print(edit writer: Writer, latest: View, edit unprinted: Text) {
  writer.commit()
  io.write_stdout(unprinted)
  unprinted.clear()
  if writer.is_due_for_compaction() { writer.compact(copy latest) }
}

fn restart(edit world: World, folder: Path, identity: store.Identity) {
  saved = store.read_view(folder, identity)
  if saved != world.headquarters.view {
    fail sealed.damaged("{folder}/view", "it isn't the view that was just saved")
  }

  world.restart(saved)
}

pub fn play(folder: Path, script_text: Str, options: Options) {
  var (contents, writer) = store.open_to_write(folder)
  store.Contents { schema, sources, view: saved } = take contents
  steps = script.parse(script_text, schema)
  script.check(steps, schema, sources)

  // One message can lead to several publications, so the world's own stamp may be further on.
  var stamp = copy saved.stamp, unprinted = ""
  var world = World(schema, sources, saved, steps)
  while world.next_time() is some(time) {
    if options.until is some(last_tick) and time > last_tick { break }

    for event in world.advance() {
      match event {
        :changed(notice) => writer.add_change(notice.source, copy notice.delta)
        :acted(:publish(publication)) => {
          writer.add_publication(copy publication)
          stamp[publication.source] = publication.through
        }
        :stopped => {
          commit_and_print(edit writer, world.headquarters.view, edit unprinted)
          restart(edit world, folder, writer.identity)
        }
        else => {}  // Messages in transit and work in progress aren't saved.
      }

      if options.trace {
        unprinted.add("{time} {report.traced(schema, stamp, event)}\n")
      } else if event is :acted(:publish(publication)) {
        unprinted.add("{time} {report.published(schema, stamp, publication.delta)}\n")
      }
    }

    if writer.uncommitted_count >= options.commit_every {
      commit_and_print(edit writer, world.headquarters.view, edit unprinted)
    }
  }

  commit_and_print(edit writer, world.headquarters.view, edit unprinted)
}
