// The new street that the player has asked for.
import ./address
import ./pars
import ./playing
import ./progress
import ./rules/dealer { Dealer }
import ./rules/grade { Grade }

// It's none unless a deal is going on.
pub var awaited: Grade? = none

pub action deal(grade: Grade) {
  restart if running

  @awaited = grade
  var dealer = Dealer(grade, u32(Random.below(1 << 32)))
  loop {
    await sleep(1ms)
    dealt = dealer.work(progress.records) else continue
    @awaited = none
    pars.learn(dealt.street, dealt.par)
    return playing.try_out(dealt.street)
  }
}

task cancel_on_leaving {
  restart on playing.level, address.is_in_workshop

  deal.stop()
  @awaited = none
}
