// The whole-number limits that a reviewer works to, for each number of files up to the maximum.
import ./wald { Boundary, Line, Terms, Test, one_more_file }

pub const most_files = 1_000_000
pub type MaxSample = Int where 1 <= it <= most_files

// Accept with `accept` errors or fewer, and reject with `reject` or more. A limit that no count can
// reach yet is just outside the possible counts: -1, or one more than the number of files.
pub data Limits { accept: Int, reject: Int }

// They accept just the counts that Wald's test accepts, and reject just those that it rejects.
pub spec fn Limits.are_walds(self, terms: Terms, files: Int) -> Bool {
  -1 <= @accept <= files and 1 <= @reject <= files + 1 and every errors in 0..=files {
    (errors <= @accept) == terms.accepts(files, errors)
      and (errors >= @reject) == terms.rejects(files, errors)
  }
}

// Floating point misjudges no count in a table of this size. That's only tested.
pub spec fn rounds_safely(terms: Terms, max_sample: Int) -> Bool {
  every files in 1..=max_sample {
    every errors in 0..=files { Test(terms).rounds_safely_at(files, errors) }
  }
}

pub type Plan {
  pub readonly terms: Terms,
  pub readonly limits: List<Limits>,  // Indexed by the number of files checked, from 0.
  pub readonly closing: Int?,  // The most errors that the closing rule accepts, if there's one.
}
  claim @limits.size >= 2
  // The whole table is held in memory, and never runs past a million files.
  claim @limits.size - 1 <= 1_000_000
  // Nothing is decided before the first file.
  claim @limits[0].accept < 0
  // No count both accepts and rejects, and it takes an error to reject.
  claim every limits in @limits { limits.accept < limits.reject and limits.reject >= 1 }
  // It takes a clean file to accept.
  claim every files, limits in @limits { limits.accept < files }
  // Checking another file never lowers a limit.
  claim every files in 1..@limits.size {
    @limits[files - 1].accept <= @limits[files].accept
      and @limits[files - 1].reject <= @limits[files].reject
  }
  // Nor does it raise either by more than one.
  claim every files in 1..@limits.size { @limits[files].accept <= @limits[files - 1].accept + 1 }
  claim every files in 1..@limits.size { @limits[files].reject <= @limits[files - 1].reject + 1 }
  // A closing rule's number is the one that decides every count at the maximum.
  claim if @closing is some(number) {
    @limits[@limits.size - 1].accept == number and @limits[@limits.size - 1].reject == number + 1
  }
  // With no closing rule, every row is Wald's for the plan's own terms, unless rounding misjudges a
  // count.
  claim if @closing is none and rounds_safely(@terms, @limits.size - 1) {
    every files, limits in @limits { limits.are_walds(@terms, files) }
  }

pub fn Plan.new(terms: Terms, max_sample: MaxSample) -> Plan {
  claim result.max_sample() == max_sample
  claim result.terms == terms and result.limits.size == max_sample + 1
  claim result.closing is none

  wald = Test(terms)
  var limits: List<Limits> = [Limits { accept: -1, reject: 1 }]
  limits.reserve(max_sample)
  for before in 0..max_sample { limits.push(next_limits(wald, before + 1, limits[before])) }
  Plan { terms, limits, closing: none }
}

// The lines climb by less than one error a file, so each limit either stays or goes up by one.
fn next_limits(wald: Test, files: Int, previous: Limits) -> Limits {
  claim if previous.are_walds(wald.terms, files - 1)
      and every errors in 0..=files { wald.rounds_safely_at(files, errors) } {
    result.are_walds(wald.terms, files)
  } by {
    only_two_counts_are_in_doubt(wald.terms, files, previous)
  }

  can_accept_more = wald.boundary_at(files, previous.accept + 1) == :accept
  still_rejects = wald.boundary_at(files, previous.reject) == :reject
  Limits {
    accept: if can_accept_more { previous.accept + 1 } else { previous.accept },
    reject: if still_rejects { previous.reject } else { previous.reject + 1 },
  }
}

proof fn only_two_counts_are_in_doubt(terms: Terms, files: Int, previous: Limits) {
  require previous.are_walds(terms, files - 1)
  claim every errors in 0..=files {
    (errors == previous.accept + 1 or terms.accepts(files, errors) == (errors <= previous.accept))
      and (errors == previous.reject or terms.rejects(files, errors) == (errors > previous.reject))
  } by {
    if errors < files { one_more_file(terms, files - 1, errors) }
    if errors > 0 { one_more_file(terms, files - 1, errors - 1) }
  }
}

pub data ClosingNumbers { least: Int, most: Int }

pub fn ClosingNumbers.has(self, number: Int) -> Bool { @least <= number <= @most }

// Returns the closing numbers that are allowed if the sample ends after that many files. Any other
// would overrule one of Wald's lines, or decide the batch before its first file.
pub fn Plan.closing_numbers(self, files: Int) -> ClosingNumbers {
  require @closing is none, 1 <= files <= @max_sample()
  claim result.least <= result.most
  claim result.least == max(@limits[files].accept, 0)
  claim result.most == min(@limits[files].reject, files) - 1

  ClosingNumbers {
    least: @limit(:accept, files) else 0,
    most: (@limit(:reject, files) else files) - 1,
  }
}

// Adds a closing rule, whose verdict is given as soon as the remaining files can't change it.
pub fn Plan.closed(self, number: Int) -> Plan {
  require @closing is none, @closing_numbers(@max_sample()).has(number)
  claim result.terms == @terms and result.closing == number and result.limits.size == @limits.size
  claim every files, limits in result.limits {
    limits.accept == max(@limits[files].accept, number - (@max_sample() - files))
      and limits.reject == min(@limits[files].reject, number + 1)
  }

  limits = List.filled_by(@limits.size, files => Limits {
    accept: max(@limits[files].accept, number - (@max_sample() - files)),
    reject: min(@limits[files].reject, number + 1),
  })

  Plan { terms: @terms, limits, closing: number }
}

pub fn Plan.max_sample(self) -> Int { @limits.size - 1 }

pub fn Plan.line(self, boundary: Boundary) -> Line { Test(@terms).line(boundary) }

// Returns the line that the closing rule's verdict is certain on or beyond.
pub fn Plan.closing_line(self, boundary: Boundary) -> Line? {
  number = try @closing
  match boundary {
    :accept => Line { slope: 1.0, intercept: F64(number - @max_sample()) }
    :reject => Line { slope: 0.0, intercept: F64(number + 1) }
  }
}

// A count that's at a limit and still between the lines is decided by the closing rule.
pub fn Plan.is_between_lines(self, files: Int, errors: Int) -> Bool {
  Test(@terms).boundary_at(files, errors) is none
}

// Returns none if no count can reach the boundary after that many files.
pub fn Plan.limit(self, boundary: Boundary, files: Int) -> Int? {
  // A reviewer who goes by this number decides every count just as the table does.
  claim every count in 0..=files {
    match boundary {
      :accept => (result is some(most) and count <= most) == (count <= @limits[files].accept)
      :reject => (result is some(least) and count >= least) == (count >= @limits[files].reject)
    }
  }

  claim if result is some(limit) { 0 <= limit <= files }

  errors = match boundary {
    :accept => @limits[files].accept
    :reject => @limits[files].reject
  }

  if 0 <= errors <= files { errors } else { none }
}
