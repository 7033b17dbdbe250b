// Whether a copy fits in its owner's mailbox.
import ./outcomes { Outcome }

// Returns none if `size` more bytes fit beside the `used` ones.
pub fn refusal(quota: Size, used: i128, size: Size) -> Outcome? {
  require used >= 0

  claim (result is none) == (used + size <= quota)

  // Mail is bounced only if no amount of tidying could make room for it.
  claim if result is some(outcome) { (outcome.reply.code >= 500) == (size > quota) }
  claim result is not some(:stored)

  if size > quota { :larger_than_quota } else if used > quota - size { :mailbox_full } else { none }
}

expect refusal(100, 60, 40) is none
expect refusal(100, each(61, 500), 40) == :mailbox_full
expect refusal(100, 0, 101) == :larger_than_quota
expect refusal(0, 0, 1) == :larger_than_quota
