// What tests expect of timeouts. It follows README.md, and shares nothing with far_off.stet or
// wording.stet.
import ./worlds { Fiber, clock_ms }

// The latest deadline that isn't far off.
pub const last_near_ms: u64 = clock_ms + 31_536_000_000

pub fn is_near(fiber: Fiber) -> Bool { fiber.deadline_ms is some(due) and due <= last_near_ms }
pub fn is_far_off(fiber: Fiber) -> Bool { fiber.deadline_ms is some(due) and due > last_near_ms }

pub fn earliest_near_ms(fibers: [Fiber]) -> u64? {
  fibers.filter(fiber => is_near(fiber)).filter_map(fiber => fiber.deadline_ms).min()
}

pub fn timeout_text(deadline_ms: u64) -> Text {
  left = Int(deadline_ms) - Int(clock_ms)
  if left < 0 { "overdue" } else { "due in {left / 1000}.{(left % 1000).zero_pad(3)}s" }
}
