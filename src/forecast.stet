// How a plan performs on batches with a given true error rate. The chances come from stepping
// through the counts that a review can reach, and not from Wald's approximations, which ignore both
// the maximum sample and that a count usually overshoots a line.
import ./plan { Limits, Plan }

pub data Forecast {
  rate: F64,
  accepted: F64,  // The chance of each outcome.
  rejected: F64,
  inconclusive: F64,
  mean_files: F64,
  usual_files: Int,  // At least 9 reviews in 10 end within this many files.
}

// The chance that a review runs past `usual_files`, with a little over for rounding, so that a
// chance of exactly 1 in 10 counts.
const unusual = 0.1 + 1e-12

// A count that's less likely than this is no longer followed. Each file adds just one count, so
// even a billion files lose far less than a float's rounding does. It ends the stepping once all
// reviews are as good as over, however large the maximum sample is.
const negligible = 1e-30

// The reviews that are still going. `chances[errors]` is the chance of having got this far with
// that many errors. Entries below `fewest` are spent.
type Going { chances: List<F64> = [1.0], fewest: Int = 0 }

fn Going.is_empty(self) -> Bool { @fewest == @chances.size }

// Checks one more file.
fn Going.step(edit self, rate: F64) {
  var from_below = 0.0
  for edit chance in @chances[@fewest..] {
    stays = chance * (1.0 - rate) + from_below
    from_below = chance * rate
    chance = stays
  }

  @chances.push(from_below)
}

// Ends the reviews with `limit` errors or fewer, and returns their chance.
fn Going.end_at_or_below(edit self, limit: Int) -> F64 {
  var ended = 0.0
  while not @is_empty() and @fewest <= limit {
    ended += @chances[@fewest]
    @fewest += 1
  }

  ended
}

// Ends the reviews with `limit` errors or more, and returns their chance.
fn Going.end_at_or_above(edit self, limit: Int) -> F64 {
  var ended = 0.0
  while not @is_empty() and @chances.size > limit {
    ended += @chances.pop() else panic("it isn't empty")
  }

  ended
}

fn Going.drop_negligible(edit self) {
  while not @is_empty() and @chances[@fewest] < negligible { @fewest += 1 }
  while not @is_empty() and @chances[@chances.size - 1] < negligible { _ = @chances.pop() }
}

fn Going.total(self) -> F64 { @chances[@fewest..].sum() }

// The chances that a review has been accepted, has been rejected or is still going, after some
// number of files from a batch with this true error rate.
pub type Chances { rate: F64, going: Going = Going {}, accepted: F64 = 0.0, rejected: F64 = 0.0 }

pub fn Chances.new(rate: F64) -> Chances { Chances { rate } }

pub fn Chances.check_file(edit self, limits: Limits) {
  if @going.is_empty() { return }

  @going.step(@rate)
  @accepted += @going.end_at_or_below(limits.accept)
  @rejected += @going.end_at_or_above(limits.reject)
  @going.drop_negligible()
}

// Supposing that the sample ends here, returns the smallest closing number whose chance of
// acceptance is too high.
pub fn Chances.first_to_accept_too_many(self, is_too_high: fn(F64) -> Bool) -> Int? {
  var accepted = @accepted
  if is_too_high(accepted) { return 0 }
  for errors in @going.fewest..@going.chances.size {
    accepted += @going.chances[errors]
    if is_too_high(accepted) { return errors }
  }

  none
}

// Supposing that the sample ends here, returns the chance of rejection under a closing number.
pub fn Chances.rejected_under(self, number: Int) -> F64 {
  first = max(number + 1, @going.fewest)
  if first < @going.chances.size { @rejected + @going.chances[first..].sum() } else { @rejected }
}

pub fn forecast(plan: Plan, rate: F64) -> Forecast {
  require 0.0 <= rate <= 1.0
  claim identical(result.rate, rate)

  var so_far = Chances(rate), mean_files = 0.0, usual_files = 0
  for files in 1..=plan.max_sample() {
    if so_far.going.is_empty() { break }

    // The mean is the sum of the chances that each file has to be checked.
    chance_needed = so_far.going.total()
    mean_files += chance_needed
    if chance_needed > unusual { usual_files = files }

    so_far.check_file(plan.limits[files])
  }

  Chances { accepted, rejected, going, .. } = so_far
  Forecast { rate, accepted, rejected, inconclusive: going.total(), mean_files, usual_files }
}
