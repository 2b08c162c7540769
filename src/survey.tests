import sim
import ./spreadsheet { add_list }

// Ann and Bo share an outing, and both list Coot and this many moths.
fn work_to_credit_coot(moths: Int) -> Int {
  var db = State {}
  names = List.filled_by(moths, n => "Moth {n}") + ["Coot"]
  add_list(edit db, :ann, 1, names)
  add_list(edit db, :bo, 1, names)
  outing = in_park(db).remove(0)
  sim.bytes_allocated(() => { _ = finders(db, outing, ["coot"]) })
}

test "saying who listed one species takes no more work for the longest lists" {
  expect work_to_credit_coot(499) == work_to_credit_coot(1)
}
