import ./helpers { credit_of }

test cents_for {
  67, 24_550                           => 16_449
  1, 23_049                            => 230
  1, 21_050                            => 211
  0, 24_550                            => 0
  3, 0                                 => 0
  9_223_372_036_854_775_807, 9_999_999 => 922_337_111_451_757_212_152_242
}

test "a row is rounded once, and a sum adds the rounded rows" {
  payroll = work_out([
    credit_of("mon", "Ana", "ewes", :heads(1)),
    credit_of("tue", "Ana", "ewes", :heads(1)),
    credit_of("tue", "Ana", "rams", :heads(1)),
    credit_of("wed", "Ana", "ewes", :heads(1)),
  ])
  expect payroll.rows.map(row => row.amount) == [:given(3, 737), :given(1, 246)]
  expect payroll.by_shearer["Ana"] == :given(4, 983)
  expect payroll.by_class["ewes"] == :given(3, 737)
  expect payroll.whole == :given(4, 983)
}

test "a withheld total holds up its row and the sums that include it, and nothing else" {
  payroll = work_out([
    credit_of("wed", "Ana", "ewes", :withheld([2])),
    credit_of("tue", "Ana", "ewes", :heads(7)),
    credit_of("tue", "Ana", "rams", :heads(100)),
    credit_of("mon", "Ana", "ewes", :withheld([4, 5])),
    credit_of("mon", "Ben", "ewes", :heads(200)),
  ])
  expect payroll.rows.map(row => row.withheld_by.join(" ")) == ["wed mon", "", ""]
  expect payroll.rows[0].amount == :withheld
  expect each(payroll.by_shearer["Ana"], payroll.by_class["ewes"], payroll.whole) == :withheld
  expect payroll.by_shearer["Ben"] == :given(200, 49_100)
  expect payroll.by_class["rams"] == :given(100, 24_550)
}

test "a job on which nobody shore comes to nothing" {
  expect work_out([])
    == Payroll { rows: [], by_shearer: Map(), by_class: Map(), whole: :given(0, 0) }
}
