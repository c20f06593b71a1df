// The notices from one source that headquarters has received and the view hasn't applied. They may
// come late, out of order or more than once.
import ./messages { Reply, describes }
import ./rows { Delta, Row }
import ./truth { Past, edit_between }

pub type Inbox {
  pub readonly applied: Int,   // The view includes the notices up to this number.
  pub readonly received: Int,  // No notice up to this number is missing.
  notices: Map<Int, Delta>,
}
  claim @applied <= @received

// Every notice here is one that the source really sent.
pub spec fn Inbox.is_true_to(self, past: Past) -> Bool {
  every number, delta in @notices { describes(delta, past, number - 1, number) }
}

pub fn Inbox.new(applied: Int) -> Inbox {
  claim result.applied == applied and every past: Past { result.is_true_to(past) }

  Inbox { applied, received: applied, notices: Map() }
}

// Keeps a notice. Returns false, and ignores it, if it's a repeat.
pub fn Inbox.accept(edit self, number: Int, take delta: Delta) -> Bool {
  // A notice that the view has applied is never kept again.
  claim if number <= @applied { not result }
  claim if not result { identical(self, old self) }
  claim @applied == old @applied and @received >= old @received
  claim every past: Past {
    if (old self).is_true_to(past) and describes(old delta, past, number - 1, number) {
      @is_true_to(past)
    }
  }

  if number <= @received or @notices.has(number) { return false }
  @notices[number] = delta
  while @notices.has(@received + 1) { @received += 1 }
  true
}

// Returns what the source's table gained and lost between the view's position and `through`.
pub fn Inbox.net_change(self, through: Int) -> Delta {
  require @applied <= through <= @received
  claim every past: Past {
    if @is_true_to(past) { describes(result, past, @applied, through) }
  }

  if through == @applied { return Delta() }

  var net = copy @notices[@applied + 1]  // A copy is quicker than composing, as it hashes no row.
  for position in @applied + 1..through { rows.compose(edit net, @notices[position + 1]) }

  net
}

// Returns the changes that a reply includes and the view hasn't applied. The reply's own position
// says which those are. The order of arrival doesn't, since a later notice may have overtaken it.
pub fn Inbox.intrusions(self, reply: Reply) -> Delta {
  require @applied <= reply.position <= @received
  claim every past: Past {
    if @is_true_to(past) {
      every row: Row {
        result.get(row)
          == if reply.question.asks_for(row) {
            edit_between(past, @applied, reply.position, row)
          } else {
            none
          }
      }
    }
  }

  net = @net_change(reply.position)
  var matching = Delta()
  for row, change in net {
    invariant every seen: Row {
      matching.get(seen)
        == if reply.question.asks_for(seen) and not _rest.has(seen) { net.get(seen) } else { none }
    }

    if reply.question.matches(row) { matching[row] = change }
  }

  matching
}

// Forgets the notices up to `through`, which the view now includes.
pub fn Inbox.mark_applied(edit self, through: Int) {
  require @applied <= through <= @received
  claim @applied == through and @received == old @received
  claim every past: Past {
    if (old self).is_true_to(past) { @is_true_to(past) }
  }

  for position in @applied..through { @notices.swap_remove(position + 1) }
  @applied = through
}
