// The notices from one source that headquarters has received and the view hasn't applied. They may
// come late, out of order or more than once.
import ./messages { Reply }
import ./rows { Delta }

pub type Inbox {
  pub readonly applied: Int,   // The view includes the notices up to this number.
  pub readonly received: Int,  // No notice up to this number is missing.
  notices: Map<Int, Delta>,
}

pub fn Inbox.new(applied: Int) -> Inbox { Inbox { applied, received: applied, notices: Map() } }

// Keeps a notice. Returns false, and ignores it, if it's a repeat.
pub fn Inbox.accept(edit self, number: Int, take delta: Delta) -> Bool {
  if number <= @received or @notices.has(number) { return false }
  @notices[number] = delta
  while @notices.has(@received + 1) { @received += 1 }
  true
}

// Returns what the source's table gained and lost between the view's position and `through`.
pub fn Inbox.net_change(self, through: Int) -> Delta {
  require @applied <= through <= @received

  var net = Delta()
  for position in @applied..through { rows.compose(edit net, @notices[position + 1]) }
  net
}

// Returns the changes that a reply includes and the view hasn't applied. The reply's own position
// says which those are. The order of arrival doesn't, since a later notice may have overtaken it.
pub fn Inbox.intrusions(self, reply: Reply) -> Delta {
  require @applied <= reply.position <= @received

  @net_change(reply.position).filter((row, _) => reply.question.matches(row))
}

// Forgets the notices up to `through`, which the view now includes.
pub fn Inbox.mark_applied(edit self, through: Int) {
  require @applied <= through <= @received

  for position in @applied..through { @notices.swap_remove(position + 1) }
  @applied = through
}
