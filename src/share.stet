// An exact sum of fractions, such as the shares of several kinds of equipment that one wait frees.
import big { Integer, Nat }
import ./timeline { Units }

type Count = Int where it >= 0

// Nearly every share fits in Ints, which are far quicker.
pub type Share = narrow(top: Count, bottom: Units) | wide(top: Integer, bottom: Integer)

pub spec fn Share.top(self) -> Int {
  match self {
    :narrow(top, _) => top
    :wide(top, _) => top.value()
  }
}

pub spec fn Share.bottom(self) -> Int {
  match self {
    :narrow(_, bottom) => bottom
    :wide(_, bottom) => bottom.value()
  }
}

pub fn Share.zero() -> Share { :narrow(0, 1) }

// Adds `part` / `whole`.
pub fn Share.plus(self, part: Count, whole: Units) -> Share {
  claim never panics
  claim terminates
  claim if @bottom() > 0 {
    result.bottom() > 0
      and result.top() * (@bottom() * whole)
        == (@top() * whole + part * @bottom()) * result.bottom()
  }

  if self is :narrow(top, bottom)
      and Count.of(i128(top) * whole + i128(bottom) * part) is some(new_top)
      and Units.of(i128(bottom) * whole) is some(new_bottom) {
    return :narrow(new_top, new_bottom)
  }

  // Keeping a bottom that will do stops it from growing with each of many kinds of equipment.
  (top, bottom) = @widened()
  if bottom.magnitude.long_div_rem(Nat.from_u64(u64(whole))) is some(division)
      and division.remainder.is_zero() {
    return :wide(top.add(division.quotient.to_integer().mul_int(part)), bottom)
  }

  :wide(top.mul_int(whole).add(bottom.mul_int(part)), bottom.mul_int(whole))
}

// Returns -1, 0 or 1, as this share is smaller than the other, equal to it or larger.
pub fn Share.compare(self, other: Share) -> Int {
  claim never panics
  claim terminates

  // **Equal shares are always a tie, and unequal ones never are.**
  claim result == (@top() * other.bottom() - other.top() * @bottom()).sign()

  if self is :narrow(top, bottom) and other is :narrow(other_top, other_bottom) {
    (left, right) = (i128(top) * other_bottom, i128(other_top) * bottom)
    return if left < right { -1 } else if left == right { 0 } else { 1 }
  }

  ((top, bottom), (other_top, other_bottom)) = (@widened(), other.widened())
  product(top, other_bottom).compare(product(other_top, bottom))
}

fn Share.widened(self) -> (Integer, Integer) {
  match self {
    :narrow(top, bottom) => (Integer.from_int(top), Integer.from_int(bottom))
    :wide(top, bottom) => (copy top, copy bottom)
  }
}

const digit_bits = 62
const base = 1 << digit_bits

// Long multiplication. Integer.mul is recursive, so the search couldn't be proved not to panic.
fn product(a: Integer, b: Integer) -> Integer {
  claim never panics
  claim terminates
  claim result.value() == a.value() * b.value()

  (shorter, longer) = if a.magnitude.limbs.size < b.magnitude.limbs.size { (a, b) } else { (b, a) }
  var total = Integer.from_int(0), scaled = copy longer, left = copy shorter
  loop {
    invariant total.value() + scaled.value() * left.value() == a.value() * b.value()
    decreases left.value().abs()

    if left.to_int() is some(digit) { return total.add(scaled.mul_int(digit)) }

    higher = left.shr(digit_bits)
    digit = left.sub(higher.mul_int(base)).to_int() else panic("a digit is less than the base")
    total = total.add(scaled.mul_int(digit))
    scaled = scaled.mul_int(base)
    left = higher
  }
}
