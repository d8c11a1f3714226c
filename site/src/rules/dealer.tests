import ./model
import ./notation
import ./samples { played, street_of }

fn deal(grade: Grade, seed: Int, records: Records = Records()) -> Deal {
  var dealer = Dealer(grade, u32(seed))
  loop {
    if dealer.work(records) is some(dealt) { return dealt }
  }
}

test "deals are fair by a plain model, have every par of their grade, and vary in size" {
  set_time_limit(5m)
  (grade, expected): (Grade, List<Int>) =
    each((Grade.drizzle, [3, 4]), (Grade.shower, [5, 6]), (Grade.downpour, [7, 8, 9]))
  var pars = Set<Int>(), sizes = Set<(Int, Int)>(), codes = Set<Text>()
  for seed in 0..30 {
    dealt = deal(grade, seed)
    code = notation.write(dealt.street)
    moves = dealt.par.moves() else panic("{code} has no par")
    expect (code, model.is_fair_deal(code, moves)) == (code, true)
    pars.add(moves)
    sizes.add((dealt.street.lanes.size, dealt.street.length))
    codes.add(code)
  }

  expect pars == Set.of(expected) and codes.size == 30 and sizes.size >= 8
}

test "a street that has been won isn't dealt again, until it's forgotten" {
  first = deal(:drizzle, 1)
  :known(_, route) = first.par else panic("it has no par")
  var records = Records()
  records.record(played(first.street, route))
  expect deal(:drizzle, 1, records: records).street != first.street
  records.forget(first.street)
  expect deal(:drizzle, 1, records: records).street == first.street
}

test "a street is passed over for an empty lane, a thin crowd, or a win by one lane" {
  expect is_well_filled(street_of("Ery_-Wb_r-E_yb"))
  expect ["Eryb-W___-Eryb", "Ery_-Wb_r-E_y_", "Eryb-Wryb"].all(
    code => not is_well_filled(street_of(code))
  )
  expect [1, 2, 3].map(moves => is_won_by_one_lane(street_of("Er____-E___y_"), moves))
    == [false, true, true]
  expect not is_won_by_one_lane(street_of("Eyyr_-E__b_"), 2)
}
