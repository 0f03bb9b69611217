// Inputs for tests, and a slow model of Wald's test that shares no code with the program.
import big { Nat }
import random
import ./percent { Percent }
import ./plan { Plan }
import ./review { Finding }
import ./wald { Boundary, Terms }

// Takes the acceptable rate, the unacceptable rate, the reject risk and the accept risk.
pub fn terms_of(text: Str) -> Terms {
  percents = text.words().map(word => Percent.read(word) else panic("not a percentage"))
  [acceptable, unacceptable, reject_risk, accept_risk] = percents else panic("expected four")
  Terms { acceptable, unacceptable, reject_risk, accept_risk }
}

// Takes an x for each error and a dot for each clean file.
pub fn findings(marks: Str) -> List<Finding> {
  marks.bytes.map(mark => if mark == 'x' { Finding.error } else { Finding.clean })
}

// The one kind of note that a properly quoted sheet is refused for: it has several lines, and the
// first is blank up to its end or its first comma.
pub fn is_like_ditto_marks(note: Str) -> Bool {
  (first_line, some(_)) = note.cut('\n') else return false
  first_line.trim_suffix("\r").cut(',').0.bytes.all(mark => mark is ' ' | '\t')
}

pub const varied_terms: List<Text> = [
  "2% 8% 5% 10%",
  "1% 6% 5% 10%",
  "10% 40% 20% 15%",
  "10% 30% 10% 10%",  // Two errors in two files are exactly on the reject line.
  "25% 75% 10% 10%",  // Every other file has a count that's exactly on each line.
  "20% 60% 20% 20%",  // Two clean files are exactly on the accept line.
  "5% 95% 40% 40%",   // The first file always decides.
  "30% 50% 49% 50%",  // The lines are less than one error apart.
  "90% 99% 5% 10%",
  "49.999999% 50% 5% 5%",
  "0.000001% 99.999999% 0.000001% 0.000001%",
]

// Reviews by these terms can run to hundreds or thousands of files.
pub const lengthy_terms: List<Text> = [
  "0.5% 1% 5% 10%",
  "0.1% 0.4% 1% 5%",
  "2% 3% 5% 5%",
  "1.234567% 2.345678% 3.456789% 4.567891%",
  "47% 52% 1% 2%",
  "98% 99% 10% 1%",
]

// Generated Terms lean toward the extremes. These are ones that a bank might choose, with rates of
// up to 10% and risks of up to 20%.
pub fn likely_terms(seed: u64) -> Terms {
  var rng = random.new(seed)
  acceptable = 1 + rng.below(50)
  Terms {
    acceptable: tenths_of_a_percent(acceptable),
    unacceptable: tenths_of_a_percent(acceptable + 1 + rng.below(50)),
    reject_risk: tenths_of_a_percent(1 + rng.below(200)),
    accept_risk: tenths_of_a_percent(1 + rng.below(200)),
  }
}

fn tenths_of_a_percent(tenths: Int) -> Percent { Percent { parts: tenths * (certain / 1000) } }

// Random results soon reach a verdict. So for the first `lingering` files, a result that would
// reach a limit is swapped for the other one. At a rate of 0 or 1, the review then hugs a line.
pub fn long_results(plan: Plan, seed: u64, rate: F64, lingering: Int, size: Int) -> List<Finding> {
  var rng = random.new(seed), results = List<Finding>(), errors = 0
  for files in 1..=size {
    var gain = if rng.float() < rate { 1 } else { 0 }
    if files <= lingering and plan.limits.get(files) is some(limits) {
      if errors + gain <= limits.accept or errors + gain >= limits.reject { gain = 1 - gain }
    }

    errors += gain
    results.push(if gain == 1 { :error } else { :clean })
  }

  results
}

// Returns the plan under each closing rule that it allows, from the smallest number up.
pub fn closed_plans(wald: Plan) -> List<Plan> {
  allowed = wald.closing_numbers(wald.max_sample())
  List.filled_by(allowed.most - allowed.least + 1, above => wald.closed(allowed.least + above))
}

// Returns one of those, for any `choice`.
pub fn closed_plan(wald: Plan, choice: u8) -> Plan {
  allowed = wald.closing_numbers(wald.max_sample())
  wald.closed(allowed.least + choice % (allowed.most - allowed.least + 1))
}

const certain = 100_000_000

fn number(value: Int) -> Nat { Nat.from_u64(u64(value)) }

fn likelihood(rate: Percent, files: Int, errors: Int) -> Nat {
  number(rate.parts).pow(errors).mul(number(certain - rate.parts).pow(files - errors))
}

// How likely a count is for a good batch and for a bad one, on the same scale.
pub data Evidence { terms: Terms, files: Int, errors: Int, good: Nat, bad: Nat }

pub fn Evidence.new(terms: Terms, files: Int, errors: Int) -> Evidence {
  good = likelihood(terms.acceptable, files, errors)
  bad = likelihood(terms.unacceptable, files, errors)
  Evidence { terms, files, errors, good, bad }
}

// Goes on to a later count, which is far quicker than starting again from the first file.
pub fn Evidence.move_to(edit self, files: Int, errors: Int) {
  since = Evidence(@terms, files - @files, errors - @errors)
  self = Evidence { ..since, files, errors, good: @good.mul(since.good), bad: @bad.mul(since.bad) }
}

// Wald accepts if bad / good <= beta / (1 - alpha), and rejects if it's >= (1 - beta) / alpha.
pub fn Evidence.boundary(self) -> Boundary? {
  alpha = @terms.reject_risk.parts
  beta = @terms.accept_risk.parts
  if @bad.mul(number(certain - alpha)).compare(@good.mul(number(beta))) <= 0 { return :accept }
  if @bad.mul(number(alpha)).compare(@good.mul(number(certain - beta))) >= 0 { return :reject }
  none
}

pub fn model_boundary(terms: Terms, files: Int, errors: Int) -> Boundary? {
  Evidence(terms, files, errors).boundary()
}
