// The new street that the player has asked for.
import ./address
import ./pars
import ./playing
import ./progress
import ./rules/dealer { Dealer }
import ./rules/grade { Grade }

// Many deals take only a blink. Then nobody could read the notice, and a double press would open
// two.
const least_wait = 0.4s

// It's none unless a deal is going on.
pub var awaited: Grade? = none

pub action deal(grade: Grade) {
  restart if running

  @awaited = grade
  await sleep(least_wait)
  var dealer = Dealer(grade, u32(Random.below(1 << 32)))
  loop {
    if dealer.work(progress.records) is some(dealt) {
      @awaited = none
      pars.learn(dealt.street, dealt.par)
      return playing.try_out(dealt.street)
    }

    await sleep(1ms)
  }
}

task cancel_on_leaving {
  restart on playing.level, address.is_in_workshop

  deal.stop()
  @awaited = none
}
