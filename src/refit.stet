// When a block is fitted afresh, and when that refit wins. A fit starts from the last block's, so
// without this a bad one could last for the whole segment.
part of fit

// Refitting is slow, so it's done at most once a second. Misses with no more than about
// `quiet_factor` times the least energy so far are probably the logger's noise, so they wait
// longer.
const seconds_between_refits = 1
const seconds_between_quiet_refits = 3
const quiet_factor = 2

// A refit can afford to heed more than the usual fit, since it's thrown away unless it wins.
const refit_care = Care { confidence: 2, fineness: 32 }

// A refit wins if it divides the energy, or the number of terms, by more than this.
const winning_energy_factor = 2
const winning_terms_factor = 3

// `tried_at` is the frame of the last refit, and `least_energy` is the least that any fit has left.
pub type Refitter { rate: Rate, tried_at: Size? = none, least_energy: Int = Int.max_value() }

pub fn Refitter.new(rate: Rate) -> Refitter { Refitter { rate } }

// Tries a refit if one is called for, and puts it in the fit's place if it wins. `frame` is where
// the block starts in its segment.
pub fn Refitter.improve(edit self, edit fit: Fit, frame: Size) {
  if @is_due(fit, frame) and fit.may_be_stuck() {
    @tried_at = frame
    var fresh = copy fit
    fresh.refit()
    if fresh.is_tracking() and fresh.beats(fit) { fit = fresh }
  }

  @least_energy = min(@least_energy, fit.energy)
}

fn Refitter.is_due(self, fit: Fit, frame: Size) -> Bool {
  last = @tried_at else return true
  is_quiet = fit.energy / quiet_factor <= @least_energy
  seconds = if is_quiet { seconds_between_quiet_refits } else { seconds_between_refits }
  frame - last >= seconds * @rate
}

// `settle` takes the misses for noise unless some term stands out from them. None does if many are
// wrong at once, so a fit that still needs corrections may be stuck. So may one with ripples that
// were found at a lower speed and are now aliased, since `settle` leaves those as they are.
fn Fit.may_be_stuck(self) -> Bool {
  not is_within(@predicted, @block, @tolerance) or @has_aliased_terms()
}

// Keeps only the wheel and its size, and finds the rest of the shape again.
fn Fit.refit(edit self) {
  for term in all_terms {
    value = @shape.value(term)
    if value != 0 and term != size_term { @change_term(TermChange { term, amount: i32(-value) }) }
  }

  (@noise, @care) = (0, refit_care)
  @redraw()

  // Offsets and imbalance come back first, or they'd be taken for a slip of the wheel.
  _ = @reshape(0, 1)
  @settle(coasted: 0)
  @terms.retain(change => change.amount != 0)
}

fn Fit.beats(self, other: Fit) -> Bool {
  // Fitting terms to pure noise would seldom take away half of its energy.
  if winning_energy_factor * @energy < other.energy { return true }

  // A fault can leave many terms that are each too small to change, but add up.
  if @energy < other.energy and winning_terms_factor * @terms_in_use() < other.terms_in_use() {
    return true
  }

  // An aliased ripple that has ended can be hidden by a slower one, which then has to change in
  // every block to keep up. So aliased terms are only kept if they do some good.
  other.has_aliased_terms() and @energy <= other.energy + @leeway(other.energy)
}

fn Fit.terms_in_use(self) -> Int { all_terms.count(term => @shape.value(term) != 0) }

fn Fit.has_aliased_terms(self) -> Bool {
  all_terms.any(term => @shape.value(term) != 0 and @is_aliased(term.order))
}
