// The proofs would say nothing if no two sheets met their condition.
test "the proofs cover a reset with other lines between it and the later readings" {
  plain = sheet.parse("""
    stand 1: reads 10, shearer Ana, class ewes
    stand 1: reads 40
    stand 2: reads 7, shearer Ben, class ewes
    stand 1: reads 55, shearer Cy
    stand 1: reads 60, reset
    stand 1: reads 3
    """)
  changed = sheet.parse("""
    stand 1: reads 10, shearer Ana, class ewes
    stand 1: reads 40, reset to 5
    stand 2: reads 7, shearer Ben, class ewes
    stand 1: reads 20, shearer Cy
    stand 1: reads 25, reset
    stand 1: reads 3
    """)
  claim has_reset(plain.entries, changed.entries, Reset { at: 1, stand: 1, from: 40, to: 5 })
  claim not has_reset(plain.entries, plain.entries, Reset { at: 1, stand: 1, from: 40, to: 5 })
}
