import ./fixtures { delta_of, keys_of, rows_of }
import ./messages { Question }

test "a notice waits for the ones before it" {
  var inbox = Inbox(0)
  expect inbox.accept(3, delta_of(["+c"])) and inbox.accept(2, delta_of(["-a"]))
  expect inbox.received == 0
  expect inbox.accept(1, delta_of(["+a", "+b"]))
  expect inbox.received == 3
  expect inbox.net_change(3) == delta_of(["+b", "+c"])
}

test "a repeat is ignored, whether it's applied, waiting or early" {
  var inbox = Inbox(1)
  expect inbox.accept(2, delta_of(["+b"])) and inbox.accept(4, delta_of(["+d"]))
  expect not inbox.accept(each(1, 2, 4), delta_of(["+x"]))
  expect inbox.net_change(2) == delta_of(["+b"])

  inbox.mark_applied(2)
  expect not inbox.accept(2, delta_of(["+b"]))
  expect inbox.net_change(2).is_empty() and inbox.notices.keys() == [4]
}

test "only unapplied changes that a reply includes intrude on it" {
  var inbox = Inbox(0)
  _ = inbox.accept(1, delta_of(["+bolt Applied", "+bolt Gone"]))
  _ = inbox.accept(2, delta_of(["+bolt New", "-bolt Gone", "+nut Unasked"]))
  _ = inbox.accept(3, delta_of(["+bolt Later"]))
  inbox.mark_applied(1)

  question = Question { source: 0, columns: [0], keys: keys_of(["bolt"]) }
  reply = Reply { question, position: 2, rows: rows_of(["bolt Applied", "bolt New"]) }
  expect inbox.intrusions(reply) == delta_of(["+bolt New", "-bolt Gone"])
  expect inbox.intrusions(Reply { ..reply, position: 1 }).is_empty()
}
