// Turns the changes that grain asks for into whole levels that keep the rules, whatever it asks.
import ./image { MaxValue }

// A level is in range, and isn't at the maximum unless it was before.
pub spec fn is_allowed_level(before: Int, after: Int, max_value: Int) -> Bool {
  0 <= after <= max_value and (before == max_value or after != max_value)
}

pub spec fn is_balanced(before: [u16], after: [u16], max_value: Int) -> Bool {
  after.size == before.size
    and after.sum() == before.sum()
    and every at in 0..before.size { is_allowed_level(before[at], after[at], max_value) }
}

// Scales the amounts down until they add up to `target`. What's lost in rounding one is carried to
// the next, so the total is exact.
fn scaled_down(amounts: [u16], target: Int) -> List<u16> {
  proved require 0 <= target <= amounts.sum()

  claim result.size == amounts.size and result.sum() == target
  claim every at in 0..amounts.size { result[at] <= amounts[at] }
  claim if target == amounts.sum() { result == amounts }

  whole = amounts.sum(amount => Int(amount))
  if target == whole { return copy amounts }

  var shares = List<u16>(), carry = whole / 2
  shares.reserve(amounts.size)
  for at, amount in amounts {
    invariant 0 <= carry < whole
    invariant shares.sum() * whole + carry == target * amounts[..at].sum() + whole / 2

    due = target * Int(amount) + carry
    shares.push(u16(due / whole))
    carry = due % whole
  }

  shares
}

// Rounds a change to whole levels, and stops it at the room that there is.
fn rounded_within(change: F64, room: Int) -> u16 {
  require 0 <= room <= 65535
  claim result <= room
  claim if change == 0.0 { result == 0 }

  u16((change + 0.5).to_int_clamped(0, room))
}

// Applies changes to one channel of a region. If the rises outweigh the falls they're scaled down
// to match, and likewise the falls, so no level moves further than it was asked to.
pub fn apply(levels: [u16], changes: [F64], max_value: MaxValue) -> List<u16> {
  require changes.size == levels.size
  proved require every level in levels { level <= max_value }

  claim is_balanced(levels, result, max_value)
  claim every at in 0..levels.size {
    if changes[at] == 0.0 { result[at] == levels[at] }
  }

  count = levels.size
  wanted_rises =
    List.filled_by(count, at => rounded_within(changes[at], max(max_value - 1 - levels[at], 0)))
  wanted_falls = List.filled_by(count, at => rounded_within(-changes[at], levels[at]))
  moved = min(wanted_rises.sum(rise => Int(rise)), wanted_falls.sum(fall => Int(fall)))
  rises = scaled_down(wanted_rises, moved)
  falls = scaled_down(wanted_falls, moved)

  var balanced = List<u16>()
  balanced.reserve(count)
  for at in 0..count {
    invariant balanced.sum() == levels[..at].sum() + rises[..at].sum() - falls[..at].sum()

    balanced.push(levels[at] + rises[at] - falls[at])
  }

  balanced
}
