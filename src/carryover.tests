const pork = Residue.species(:pork)
const beef = Residue.species(:beef)

test "a grinder holds all that has gone through it since its last clean-down" {
  expect left_after<Residue>([]).size == 0
  expect left_after([:run([pork]), :voided, :run([beef])]) == Set.of([pork, beef])
  expect left_after([:run([pork]), :clean_down, :run([beef])]) == Set.of([beef])
  expect left_after<Residue>([:clean_down, :run([pork]), :clean_down, :clean_down]).size == 0
}
