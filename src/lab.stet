// The lab's file: its sieves, its surveys of the running circuit, and its targets.
import json { Json }
import math
import ./sieves { Positive, Sieves }
import ./targets { Target }

// The least that a lab reports as 100% passing. The model always leaves a trace on a sieve.
const no_residue = 99.95

pub type Percent = F64 where 0.0 <= it <= 100.0, "must be from 0 to 100"

// The percentage of a sample that passes each sieve.
pub type Passing = List<Percent>
  where it.size > 0 and it[0] == 100.0, "must start at 100, since the first sieve is the top size",
    every i in 1..it.size { it[i] <= it[i - 1] }, "can't rise from one sieve to a finer one"

// A feed rate, a speed or a power. The fit cubes a ratio of two of these, which mustn't overflow.
pub type Reading = F64 where 0.001 <= it <= 1e6, "must be from 0.001 to 1,000,000"

// Samples from around the loop, taken while it ran steadily.
pub data Survey {
  feed_tph: Reading,
  speed_rpm: Reading,
  mill_kw: Reading,
  separator_kw: F64 where 0.0 <= it <= 1e6, "must be from 0 to 1,000,000",
  clinker: Passing,
  discharge: Passing,
  rejects: Passing,
  product: Passing,
}

pub data Lab {
  sieves: Sieves,
  capacity_tph: Positive,
  surveys: List<Survey>,
  targets: List<Target>,
}

data FileTarget { sieve_um: Positive, min_passing: Percent?, max_passing: Percent? }

data File is Json {
  sieves_um: Sieves,
  capacity_tph: Positive,
  surveys: List<Survey> where it.size > 0, "must list at least one survey",
  targets: List<FileTarget> where it.size > 0, "must list at least one target",
}

pub data Invalid { message: Text }

pub fn parse(source: [u8]) -> Lab {
  file = json.decode_strict<File>(source, accepts_non_finite: false) catch e {
    fail Invalid { message: "{e}" }
  }

  for number, survey in file.surveys { survey.check("surveys[{number}]", file.sieves_um.size) }

  var targets = List<Target>()
  for number, target in file.targets {
    targets.push(target.resolve("targets[{number}]", file.sieves_um))
  }

  Lab { sieves: file.sieves_um, capacity_tph: file.capacity_tph, surveys: file.surveys, targets }
}

// Returns the share of the mill's discharge that the separator sends back. Nobody weighs it, but at
// each sieve the discharge is a blend of the rejects and the product, and this is the blend that
// fits all of the sieves best.
pub fn Survey.reject_share(self) -> F64 {
  var along = 0.0, length = 0.0
  for sieve, product in @product {
    gap = product - @rejects[sieve]
    along += gap * (product - @discharge[sieve])
    length += gap * gap
  }

  along / length
}

pub fn Survey.rejects_tph(self) -> F64 { @feed_tph * @reject_share() / (1.0 - @reject_share()) }
pub fn Survey.load_tph(self) -> F64 { @feed_tph + @rejects_tph() }

fn Survey.check(self, path: Str, sieve_count: Int) {
  if [@clinker.size, @discharge.size, @rejects.size, @product.size].any(n => n != sieve_count) {
    refuse(path, "each sample must have a result for each of the {sieve_count} sieves")
  }

  // Swapping these two samples would still give a blend, with the wrong shares.
  if math.sum(@product) <= math.sum(@rejects) {
    refuse(path, "the product must be finer than the rejects")
  }

  if not (0.0 < @reject_share() < 1.0) {
    refuse(path, "the discharge must be finer than the rejects, and coarser than the product")
  }

  if math.sum(@product) <= math.sum(@clinker) {
    refuse(path, "the product must be finer than the clinker")
  }
}

fn FileTarget.resolve(self, path: Str, sieves: Sieves) -> Target {
  claim if succeeds {
    result.sieve < sieves.size
      and sieves[result.sieve] == @sieve_um
      and result.max_passing == (@max_passing else 100.0)
  }

  // Only a minimum of 100 is loosened, and only by the residue that a lab wouldn't report.
  spec minimum = @min_passing else 0.0
  claim if succeeds {
    result.min_passing == if minimum == 100.0 { 99.95 } else { minimum }
  }

  // The limits are refused or accepted as they're written.
  claim succeeds
    == (sieves.has(@sieve_um)
      and (@min_passing is not none or @max_passing is not none)
      and minimum <= (@max_passing else 100.0))

  sieve = sieves.find(@sieve_um) else refuse(path, "{@sieve_um} isn't one of sieves_um")
  if @min_passing is none and @max_passing is none {
    refuse(path, "must have a min_passing or a max_passing")
  }

  (low, high) = (@min_passing else 0.0, @max_passing else 100.0)
  if low > high { refuse(path, "min_passing is above max_passing") }
  Target { sieve, min_passing: if low == 100.0 { no_residue } else { low }, max_passing: high }
}

fn refuse(path: Str, reason: Str) -> never { fail Invalid { message: "\"{path}\": {reason}" } }
