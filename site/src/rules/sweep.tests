import random
import ./helpers { brink_of }
import ./limits { deep_limit }
import ./model
import ./notation
import ./samples { Seed, sample_street }

test "a sweep agrees with the model, and gives up only where its limit's worth follow" (
  seed: Seed,
) {
  set_time_limit(5m)
  var dice = random.new(seed), game = Game(sample_street(seed, max_lanes: 3, max_length: 3))
  for _ in 0..dice.below(9) { _ = game.advance(dice.below(game.start.lanes.size)) }
  if game.is_won() and game.undo() is none { return }

  codes = game.streets().map(street => notation.write(street))
  undos = model.fewest_undos(codes[0], game.moves)
  for limit in [deep_limit, 1 + dice.below(100)] {
    match brink_of(game, limit) {
      :all_lost => expect undos is none
      :winnable(done, color, route) => {
        expect undos == game.moves.size - done and model.wins(codes[done], route, color.name[0])
        expect model.par(model.arrangements(codes[done])) == route.size
      }
      :undecided(done) => {
        expect model.arrangements(codes[done]).size >= limit
        expect undos is none or (undos is some(moves) and moves >= game.moves.size - done)
      }
    }
  }
}
