test "choosing a group replaces the other in its dimension, and choosing it again drops it" {
  chosen = toggled([:press(:atlas), :crew(:marsh)], :press(:comet))
  expect chosen == [:crew(:marsh), :press(:comet)]
  expect toggled(chosen, :crew(:marsh)) == [:press(:comet)]
}
