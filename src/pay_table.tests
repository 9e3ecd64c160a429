import ./board { Account }
import ./day { Credit }
import ./rate_line { Rate }
import ./rates { Terms }
import ./tally { Total }

fn credit_of(sheet: Str, shearer: Str, class: Str, rate: Rate, take total: Total) -> Credit {
  Credit { sheet, terms: Terms { account: Account { shearer, class }, rate }, total }
}

test money {
  0                               => "0.00"
  5                               => "0.05"
  24_550                          => "245.50"
  922_337_111_451_757_212_152_242 => "9223371114517572121522.42"
}

test "the pay table is in order of shearer and class, ignoring capitals" {
  payroll = pay.work_out([
    credit_of("wed.txt", "Ben", "Rams", 50_000, :withheld([2])),
    credit_of("wed.txt", "ana", "Rams", 49_100, :heads(0)),
    credit_of("mon.txt", "Ben", "Rams", 50_000, :withheld([4])),
    credit_of("mon.txt", "ana", "ewes", 24_550, :heads(67)),
  ])
  expect format(payroll) == """
    Shearer  Class      Head    Rate       Pay
    ana      ewes         67  245.50    164.49
    ana      Rams          0  491.00      0.00
    ana      all:         67            164.49
    Ben      Rams   withheld  500.00  withheld  see wed.txt, mon.txt
    Ben      all:   withheld          withheld
    all:     ewes         67            164.49
    all:     Rams   withheld          withheld
    all:     all:   withheld          withheld

    """
}
