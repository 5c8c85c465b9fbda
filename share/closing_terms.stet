// What a budget needs before it can close, in the words that the server and the page both use.
pub const min_divisions = 3

// How long members have to replace a division that has been set aside.
pub const time_to_answer = 48h

pub const too_few = "A budget needs at least three divisions that count before it can close."
pub const lapsed = "This budget lapsed, because fewer than three divisions counted at its deadline."
