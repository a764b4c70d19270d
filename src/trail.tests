import ./fixtures { ana, ben }

// Ana leaves the key at minute 100, and Ben fetches it at 200.
fn through_the_office() -> Trail {
  var trail = Trail.new(:walker(ana), 0)
  trail.add(Handover { from: :walker(ana), to: :office, site: :office, at: 100, until: 115 })
  trail.add(Handover { from: :office, to: :walker(ben), site: :office, at: 200, until: 215 })
  trail
}

test "a key is with whoever got it last" {
  trail = through_the_office()
  expect trail.holder_at(each(0, 100)) == :walker(ana)
  expect trail.holder_at(each(101, 200)) == :office
  expect trail.holder_at(each(201, 9999)) == :walker(ben)
}

test "a key has to arrive before a period, and may leave as it ends" {
  trail = through_the_office()
  expect trail.stays_with(:walker(ana), Period { start: 0, end: 100 })
  expect not trail.stays_with(:walker(ana), Period { start: 0, end: 101 })
  expect trail.stays_with(:walker(ben), Period { start: 201, end: 300 })
  expect not trail.stays_with(:walker(ben), Period { start: 200, end: 300 })
}
