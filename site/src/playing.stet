// The game that's being played.
import ./rules/game { Game }
import ./rules/puzzles

pub var game = Game(puzzles.all[0].street)

pub fn advance(lane: Int) { _ = @game.advance(lane) }

pub fn undo() { _ = @game.undo() }

pub fn start_over() { @game = Game(@game.start) }
