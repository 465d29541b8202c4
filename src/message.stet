// All that travels over the network. A message may be lost, repeated or overtaken.
import ./vote { Stance, Vote }

// A node's position in the list of nodes.
pub type NodeId = Size

// Opens an exchange. Each node numbers the exchanges that it opens, from 1.
pub data Offer { from: NodeId, to: NodeId, exchange: Int, round: Int, vote: Vote }

// How an offer was decided. `share` is the opener's new vote, or none if the offer was declined.
pub data Receipt { exchange: Int, share: Vote? }

pub data Answer { from: NodeId, to: NodeId, receipt: Receipt }

// The collector asks a node how it stands in one of its counts.
pub data Poll { to: NodeId, round: Int }

pub data Report { from: NodeId, round: Int, stance: Stance }

pub type Message = offer(Offer) | answer(Answer) | poll(Poll) | report(Report)

// Returns none for a message to the collector.
pub fn Message.recipient(self) -> NodeId? {
  match self {
    :offer(offer) => offer.to
    :answer(answer) => answer.to
    :poll(poll) => poll.to
    :report(_) => none
  }
}
