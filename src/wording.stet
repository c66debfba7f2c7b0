// Words that the screen and the printed directory share.

// This is on every screen and every printout. A dark lamp only shows that the lamp was dark.
pub const caution = "These are lamp test results only. Treat all wiring as live."
