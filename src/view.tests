import ./fixtures { delta_of, rows_of }

test "a publication applies once, and only where the view is" {
  var view = View.empty(2)
  first = Publication { source: 1, after: 0, through: 2, delta: delta_of(["+a"]) }
  expect view.apply(first)

  next = Publication { source: 1, after: 2, through: 3, delta: Delta() }
  expect not view.apply(Publication { ..first, delta: Delta() })
  expect not view.apply(Publication { ..next, after: 3, through: 4 })
  expect not view.apply(Publication { ..next, through: 2 })
  expect not view.apply(Publication { ..next, source: 2 })
  expect not view.apply(Publication { ..next, delta: delta_of(["+b", "+a"]) })
  expect view == View { stamp: [0, 2], rows: rows_of(["a"]) }
  expect view.apply(next) and view.stamp == [0, 3]
}
