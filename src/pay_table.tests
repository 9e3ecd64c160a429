import ./helpers { credit_of }

test money {
  0                               => "0.00"
  5                               => "0.05"
  24_550                          => "245.50"
  922_337_111_451_757_212_152_242 => "9223371114517572121522.42"
}

test "the pay table is in order of shearer and class, ignoring capitals" {
  payroll = pay.work_out([
    credit_of("wed.txt", "Ben", "Rams", :withheld([2]), rate: 50_000),
    credit_of("wed.txt", "ana", "Rams", :heads(0), rate: 49_100),
    credit_of("mon.txt", "Ben", "Rams", :withheld([4]), rate: 50_000),
    credit_of("mon.txt", "ana", "ewes", :heads(67), rate: 24_550),
  ])
  expect format(payroll) == """
    Shearer  Class      Head    Rate       Pay
    ana      ewes         67  245.50    164.49
    ana      Rams          0  491.00      0.00
    ana      all:         67            164.49
    Ben      Rams   withheld  500.00  withheld  see wed.txt, mon.txt
    Ben      all:   withheld          withheld
    all:     ewes         67            164.49
    all:     Rams   withheld          withheld
    all:     all:   withheld          withheld

    """
}
