// The pars that have been worked out, each kept with its street.
import ./par { Par }
import ./promised
import ./street { Street }

pub type ParBook { pars: Map<Street, Par> = Map() }
  claim every street, par in @pars {
    par.is_true_of(street) and par.surveyed_enough(street, promised.deep_size)
  }

pub fn ParBook.new() -> ParBook { ParBook {} }

pub fn ParBook.get(self, street: Street) -> Par? {
  claim if result is some(par) {
    par.is_true_of(street) and par.surveyed_enough(street, promised.deep_size)
  }

  @pars.get(street)
}

pub fn ParBook.remember(edit self, street: Street, par: Par) {
  proved require par.is_true_of(street) and par.surveyed_enough(street, promised.deep_size)
  claim @get(street) == par

  @pars[street] = par
}
