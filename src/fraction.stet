// Exact fractions. Nested changes of speed multiply, so their terms can be of any size.
import big { Nat }

pub type Positive = Nat where not it.is_zero()

// It needn't be in lowest terms, but it's printed in them.
pub data Fraction { numerator: Nat, denominator: Positive }

pub Fraction is Shown {
  fn text(self) -> Text {
    spec top = decimal(@reduced().numerator.value())
    spec bottom = decimal(@reduced().denominator.value())
    claim result.bytes
      == if @reduced().denominator.value() == 1 { top } else { top + "/".bytes + bottom }

    Fraction { numerator, denominator } = @reduced()
    if denominator == whole(1) { "{numerator}" } else { "{numerator}/{denominator}" }
  }
}

fn Fraction.reduced(self) -> Fraction {
  claim result.numerator.value() * @denominator.value()
    == @numerator.value() * result.denominator.value()

  common = @numerator.gcd(@denominator)
  Fraction {
    numerator: divide_exactly(@numerator, common),
    denominator: divide_exactly(@denominator, common),
  }
}

pub fn Fraction.of_whole(number: Size) -> Fraction {
  Fraction { numerator: whole(number), denominator: whole(1) }
}

pub spec fn Fraction.is_sum_of(self, first: Fraction, second: Fraction) -> Bool {
  @numerator.value() * first.denominator.value() * second.denominator.value()
    == (
      first.numerator.value() * second.denominator.value()
        + second.numerator.value() * first.denominator.value()
    ) * @denominator.value()
}

pub fn Fraction.plus(take self, other: Fraction) -> Fraction {
  claim result.is_sum_of(old self, other)

  if @denominator == other.denominator {
    return Fraction { numerator: @numerator.add(other.numerator), denominator: @denominator }
  }

  denominator = least_common_multiple(@denominator, other.denominator)
  numerator = @numerator_over(denominator).add(other.numerator_over(denominator))
  Fraction { numerator, denominator }
}

fn Fraction.numerator_over(self, denominator: Positive) -> Nat {
  claim result.value() * @denominator.value() == @numerator.value() * denominator.value()

  @numerator.mul(divide_exactly(denominator, @denominator))
}

// Returns none unless the fraction is more than the limit.
pub fn Fraction.excess_over(self, limit: Nat) -> Fraction? {
  spec over = @numerator.value() - limit.value() * @denominator.value()
  claim (result is none) == (over <= 0)
  claim if result is some(excess) {
    excess.numerator.value() == over and excess.denominator == @denominator
  }

  allowed = limit.mul(@denominator)
  if @numerator.compare(allowed) <= 0 { return none }
  Fraction { numerator: subtract(@numerator, allowed), denominator: @denominator }
}

pub fn Fraction.times(self, factor: Nat) -> Fraction {
  Fraction { numerator: @numerator.mul(factor), denominator: @denominator }
}

pub fn Fraction.divided_by(self, other: Fraction) -> Fraction {
  require not other.numerator.is_zero()

  Fraction {
    numerator: @numerator.mul(other.denominator),
    denominator: @denominator.mul(other.numerator),
  }
}

pub fn whole(number: Size) -> Nat {
  claim result.value() == number

  Nat.from_u64(u64(number))
}

// For a count of things that are, or are about to be, in memory.
pub fn to_size(count: Nat) -> Size {
  claim result == count.value()

  Size(count.to_u64() else panic("memory can hold that many"))
}

pub fn subtract(larger: Nat, smaller: Nat) -> Nat {
  proved require smaller.value() <= larger.value()
  claim result.value() == larger.value() - smaller.value()

  larger.checked_sub(smaller) else panic("the caller has proved which is larger")
}

pub fn divide(dividend: Nat, divisor: Positive) -> big.NatDivision {
  claim result.quotient.value() * divisor.value() + result.remainder.value() == dividend.value()
  claim result.remainder.value() < divisor.value()

  dividend.div_rem(divisor) else panic("a Positive isn't zero")
}

// For a divisor that's known to be a factor. It panics sooner than round.
pub fn divide_exactly(dividend: Nat, divisor: Positive) -> Nat {
  claim result.value() * divisor.value() == dividend.value()

  division = divide(dividend, divisor)
  if not division.remainder.is_zero() { panic("the divisor is a factor") }
  division.quotient
}

pub fn least_common_multiple(first: Positive, second: Positive) -> Positive {
  // Most notes take this way, which saves the time of a division.
  if second == first or second.to_u64() == 1 { return first }
  first.mul(divide_exactly(second, first.gcd(second)))
}

expect "{Fraction { numerator: whole(6), denominator: whole(8) }}" == "3/4"
expect "{Fraction { numerator: whole(6), denominator: whole(3) }}" == "2"
expect least_common_multiple(whole(4), whole(6)) == whole(12)
