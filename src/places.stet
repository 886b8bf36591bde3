// A member's place on the out-of-work list, and what can move it.

// Places are numbered as they're given out, and the lowest number is at the top of the list.
// `since` is when the member became unemployed.
pub data Place { number: Int, since: Moment }
