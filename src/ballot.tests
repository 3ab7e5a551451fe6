import ./disk { Tear }

test "a torn save leaves the old ballot or the new one, even if the restart is torn too" (
  in_save: Percent,
  in_restart: Percent,
) {
  before = Ballot { term: 1, vote: :a }
  after = Ballot { term: 2, vote: :b }
  var disk = Disk.new()
  save(edit disk, before)
  disk.set_tear(Tear { area: :ballot, landed: in_save })
  expect save(edit disk, after) fails PowerCut { .. }
  disk.set_tear(Tear { area: :ballot, landed: in_restart })
  _ = load(edit disk) catch PowerCut { .. } { before }
  disk.tears.clear()
  expect load(edit disk) == if in_save == 100 { after } else { before }
}

test "a new disk has no vote, even if its first write was torn" (landed: Percent) {
  var disk = Disk.new()
  disk.set_tear(Tear { area: :ballot, landed })
  expect load(edit disk) fails PowerCut { .. }
  expect load(edit disk) == Ballot {}
}
