// Credit-based flow control, with a window for each stream and one that they all share.

pub module

must not panic

import ./amount
import ./line
import ./messages
import ./receiver
import ./sender
import ./window

pub type Amount = amount.Amount

pub type Sender<Id: Key + Copy + Owned> = sender.Sender<Id>
pub type SenderError = sender.SenderError
pub type Shortage = sender.Shortage
pub type Stall<Id: Owned> = sender.Stall<Id>
pub type Turn<Id: Owned> = line.Turn<Id>
pub type Place<Id: Owned> = line.Place<Id>

pub type Receiver<Id: Key + Copy + Owned> = receiver.Receiver<Id>
pub type ReceiverError = receiver.ReceiverError
pub type Window = window.Window

pub type Serial = messages.Serial
pub type Opening<Id: Owned> = messages.Opening<Id>
pub type Closing<Id: Owned> = messages.Closing<Id>
pub type Credit<Id: Owned> = messages.Credit<Id>
pub type StreamCredit<Id: Owned> = messages.StreamCredit<Id>
pub type Request = messages.Request
