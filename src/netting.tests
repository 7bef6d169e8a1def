const offsets = Offsets { paid_before: 10, still_needed: 20, other_use: 30, returnable: 40 }

test "what's left after every offset is payable" {
  expect net(150, 0, offsets, is_cut: true)
    == Netting { subtracted: offsets, not_cut: 0, payable: 50, credited: 0 }
}

test "offsets apply in order until the stock runs out" {
  expect net(45, 0, offsets, is_cut: true).subtracted
    == Offsets { paid_before: 10, still_needed: 20, other_use: 15 }
}

test "the leftovers of a part that wasn't cut aren't payable" {
  expect net(150, 0, offsets, is_cut: false)
    == Netting { subtracted: offsets, not_cut: 50, payable: 0, credited: 0 }
}

test "paid units that are no longer loose are credited against the assemblies" {
  netting = net(30, 60, Offsets { paid_before: 80 }, is_cut: true)
  expect netting.subtracted.paid_before == 30 and netting.credited == 50
  expect net(0, 60, Offsets { paid_before: 80 }, is_cut: true).credited == 60
}

test "one loose unit can't stand for both an earlier payment and a return" {
  netting = net(100, 100, Offsets { paid_before: 100, returnable: 100 }, is_cut: true)
  expect netting.subtracted == Offsets { returnable: 100 } and netting.credited == 100
}

test "units inside an assembly can't be used elsewhere or returned" {
  expect net(0, 100, Offsets { other_use: 50, returnable: 50 }, is_cut: true).credited == 0
}
