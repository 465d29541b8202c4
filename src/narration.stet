// Puts each event into words, for `run --trace`.
import ./group { Group }
import ./message { Message, NodeId }
import ./simulation { Event }

pub fn describe(event: Event, group: Group) -> Text {
  match event {
    :sent(message) => "sent       {describe_message(message, group)}"
    :duplicated(message) => "duplicated {describe_message(message, group)}"
    :delivered(message) => "delivered  {describe_message(message, group)}"
    :lost(message) => "lost       {describe_message(message, group)}"
    :crashed(id, point) => "crashed    {name(group, id)}, {point.phrase}"
    :restarted(id) => "restarted  {name(group, id)}"
  }
}

fn name(group: Group, id: NodeId) -> Str { group.members[id].name }

fn describe_message(message: Message, group: Group) -> Text {
  match message {
    :offer(offer) => "{name(group, offer.from)} -> {name(group, offer.to)}: offer #{offer.exchange}, I hold {offer.vote.weight}"
    :answer(answer) => {
      route = "{name(group, answer.from)} -> {name(group, answer.to)}"
      decision = if answer.receipt.share is some(share) {
        "your share is {share.weight}"
      } else {
        "declined"
      }

      "{route}: answer #{answer.receipt.exchange}, {decision}"
    }
    :poll(poll) => "(collector) -> {name(group, poll.to)}: poll for count {poll.round}"
    :report(report) =>
      "{name(group, report.from)} -> (collector): {report.stance.name} in count {report.round}"
  }
}
