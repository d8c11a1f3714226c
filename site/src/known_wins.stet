// Whether the street in play is known to have a win, which settles less than its par does.
import ./hints
import ./playing
import ./rules/street { Street }

// A win stays known after the game has left it behind, or its best has been removed.
var winnable = Set<Street>()

pub live is_winnable = @winnable.has(playing.level.street())
  or playing.best is not none
  or playing.game.is_won()
  or hints.has_route_anywhere

task note_win {
  restart on playing.level, @is_winnable

  if @is_winnable { @winnable.add(playing.level.street()) }
}
