// What the server and the page have to agree on, for the page to understand a refusal.

// The name under which a refusal's time is sent, as in 16:30. Its sentence has `{time}` for it.
pub const time_name = "time"

// The code of a refusal that the person can overrule, by agreeing to what their change would do. A
// dish might lose its place or count as raw, or the day might start again. Pages that are already
// open know it by this spelling.
pub const needs_agreement = "would_lose_place"
