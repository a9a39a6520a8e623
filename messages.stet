// What the two sides tell each other. The user carries these, in any encoding.
import ./amount { Amount }

// Tells apart the streams that have used the same identifier, so that late credit for one can't be
// spent by the next. The sender numbers its streams as it opens them.
pub type Serial = Int where it >= 0

// From the sender, ahead of a stream's data.
pub data Opening<Id: Owned> { stream: Id, serial: Serial }

// From the receiver. A limit is the running total that may be sent, so credit can be lost, repeated
// or reordered.
pub type Credit<Id: Owned> = shared(Amount) | stream(StreamCredit<Id>)

pub data StreamCredit<Id: Owned> { stream: Id, serial: Serial, limit: Amount }

// From the sender, at any time. It asks to be told as soon as the shared limit has reached `limit`.
// Like credit, it can be lost, repeated or reordered.
pub data Request { limit: Amount }

// From the sender, after a stream's data. The total counts all that was sent, so that the receiver
// can free the shared credit of any data that never arrived.
pub data Closing<Id: Owned> { stream: Id, serial: Serial, total: Amount }
