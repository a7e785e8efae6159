import ./samples { five_percent, rise_only, ten_percent, timed }

fn guarantee_of(guests: Guests) -> Guarantee {
  var guarantee = Guarantee()
  guarantee.move_toward(guests, none)
  guarantee
}

// Returns the guarantee after each move.
fn Guarantee.follow(edit self, counts: [Guests], period: TimedCutoff?) -> List<Guests> {
  var values = List<Guests>()
  for wanted in counts {
    @move_toward(wanted, period)
    values.push(@guests)
  }

  values
}

test "before the first cutoff, the guarantee moves freely" {
  var guarantee = guarantee_of(200)
  expect guarantee.follow([20, 300, 0], none) == [20, 300, 0]
}

test "small reductions share one allowance" {
  var guarantee = guarantee_of(200)
  expect guarantee.follow([192, 184, 176, 170], timed(ten_percent)) == [192, 184, 180, 180]
}

test "a rise neither refills nor enlarges the allowance" {
  var guarantee = guarantee_of(200)
  expect guarantee.follow([185, 400, 185], timed(ten_percent)) == [185, 400, 395]
}

test "each period's allowance comes from the guarantee at its cutoff" {
  var guarantee = guarantee_of(200)
  expect guarantee.follow([195], timed(ten_percent)) == [195]
  expect guarantee.reduction_available(timed(ten_percent)) == 15
  expect guarantee.reduction_available(timed(five_percent)) == 9
  expect guarantee.follow([0], timed(five_percent)) == [186]
}

test "with no allowance, the guarantee only rises" {
  var guarantee = guarantee_of(200)
  expect guarantee.follow([199, 210, 200], timed(rise_only)) == [200, 210, 210]
}
