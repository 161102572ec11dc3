type Slot = Int where 0 <= it < 4
type Step = note(Slot, Slot) | forget(Slot)

test "a slot's last defeat is remembered until either head changes" (steps: List<Step>) {
  var verdicts = Verdicts.new(), model = Map<Int, Int>()
  for step in steps {
    match step {
      :note(winner, loser) => {
        verdicts.note(winner, loser)
        model[loser] = winner
      }
      :forget(slot) => {
        verdicts.forget(slot)
        model.retain((loser, winner) => loser != slot and winner != slot)
      }
    }

    for winner in 0..4 {
      for loser in 0..4 {
        expect verdicts.has_beaten(winner, loser) == (model.get(loser) == winner)
      }
    }
  }
}
