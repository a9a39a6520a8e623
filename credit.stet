// Credit-based flow control, with a window for each stream and one that they all share.

pub module

import ./amount

pub type Amount = amount.Amount
