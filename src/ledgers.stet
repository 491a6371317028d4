// Where the dose is. Only this module can move any of it.
import ./grains { Mass, dose }

pub type Ledger {
  pub readonly solid: Mass,
  pub readonly dissolved: Mass,
  pub readonly withdrawn: Mass,
}
  claim @solid + @dissolved + @withdrawn == dose

pub fn Ledger.new() -> Ledger { Ledger { solid: dose, dissolved: 0, withdrawn: 0 } }

// What earlier samples took still counts, as it does in a lab's corrected curve.
pub fn Ledger.released(self) -> Mass {
  claim result == dose - @solid

  @dissolved + @withdrawn
}

pub fn Ledger.dissolve(edit self, mass: Mass) {
  @solid -= mass
  @dissolved += mass
}

pub fn Ledger.withdraw(edit self, mass: Mass) {
  @dissolved -= mass
  @withdrawn += mass
}
