// Where a voter's knowledge comes from: each thing that it relies on, it either heard or did
// itself.
part of voter

spec fn knows(member: Member, heard: [Message], message: Message) -> Bool {
  heard.has(message) or is_true_of(member, message)
}

// True if the decision is the member's own proposal, with acceptances that it knows of.
spec fn has_gathered(member: Member, heard: [Message], decision: Decision) -> Bool {
  is_true_of(member, :propose(decision.proposal))
    and every acceptance in decision.acceptances { knows(member, heard, :accept(acceptance)) }
}

spec fn is_founded(member: Member, heard: [Message], decision: Decision) -> Bool {
  heard.has(:decided(decision)) or has_gathered(member, heard, decision)
}

spec fn relies_only_on(member: Member, heard: [Message]) -> Bool {
  (every proposal in member.accepted { knows(member, heard, :propose(proposal)) })
    and (every decision in member.log { is_founded(member, heard, decision) })
    and every bid in member.bids {
      every promise in bid.promises { knows(member, heard, :promise(promise)) }
    }
}
