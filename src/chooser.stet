// Chooses the groups that describe a formation. Finding the very best choice is a set cover
// problem, so this is greedy: it takes the offer that saves the most bits, again and again.
import cores
import ./draft { Draft, Goal }
import ./offers { Offer }

// Places everyone who's ready. The opening offers may have been made for an earlier draft.
pub fn place_ready(current: Draft, goal: Goal, opening: [Offer]) -> Draft {
  shortest(Priority.all.map(priority => place_by(priority, current, goal, opening)))
}

// The same, for a caller that isn't already using the other cores.
pub fn place_ready_on_two_cores(current: Draft, goal: Goal, opening: [Offer]) -> Draft {
  shortest(cores.map(Priority.all, priority => place_by(priority, current, goal, opening)))
}

fn shortest(drafts: [Draft]) -> Draft {
  drafts.min_by(finished => finished.bits) else panic("there's a draft for each priority")
}

// Each can be led astray: one by a cheap part of a figure, and the other by a large and dear group
// that covers several cheap ones. So both are tried.
type Priority = saving_per_dancer | total_saving

// An offer's price, and whether it keeps the rules, hold only until the draft gets another group.
// `made_after` is how many it had, or none for an opening offer.
data Bid { offer: Offer, worth: F64, made_after: Size? }

fn Priority.bid(self, take offer: Offer, goal: Goal, made_after: Size?) -> Bid {
  worth = match self {
    :saving_per_dancer => F64(offer.saving(goal)) / F64(offer.group.members.size)
    :total_saving => F64(offer.saving(goal))
  }

  Bid { offer, worth, made_after }
}

fn is_worth_more(a: Bid, b: Bid) -> Bool { a.worth > b.worth }

fn place_by(priority: Priority, take current: Draft, goal: Goal, opening: [Offer]) -> Draft {
  var bids = Heap.of(opening.map(offer => priority.bid(offer, goal, none)), is_worth_more)

  // A group may pay off only once others have joined it, so carry on to the end, and go back to
  // whichever draft was shortest with the rest as stragglers.
  var best = copy current, fewest_bits = current.bits_with_stragglers(goal)
  while bids.pop(is_worth_more) is some(bid) and bid.worth > 0.0 {
    if bid.made_after != current.groups.size {
      for offer in offers.make(bid.offer.pattern, goal, current) {
        bids.push(priority.bid(offer, goal, current.groups.size), is_worth_more)
      }

      continue
    }

    current.add(goal, bid.offer.group)
    bits = current.bits_with_stragglers(goal)
    if bits < fewest_bits { (best, fewest_bits) = (current, bits) }
    if current.ready().is_empty() { break }
  }

  best.add_stragglers(goal)
  best
}
