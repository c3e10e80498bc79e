test "a step that would be broken is explained, and doesn't panic" {
  expect explain_fault(each(Fault.absent(1), :name_taken(1), :not_lined_up(1, 0)))
    == "That would break one of Bo's later steps, so it can't be done."
}
