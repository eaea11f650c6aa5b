// Clicks and keys wait while the page plans or draws, and so does word of other windows' saves.
// This lets them in, which the browser does in that order.
pub fn take_a_breath() { await sleep(0s) }
