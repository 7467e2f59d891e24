// How long an "Accept all" list can be. README.md says how many claims that is.

// A confirmation sends back every stretch of minutes that was listed.
pub const max_confirmation_bytes = 8_000_000

// A stretch takes over 40 bytes to send, so no list that has more than this could be confirmed.
pub const max_stretches = max_confirmation_bytes / 40

pub const too_long = "This list is too long, so none was accepted. Accept some claims singly first."
