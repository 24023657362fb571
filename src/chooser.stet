// Chooses the groups that describe a formation. Finding the very best choice is a set cover
// problem, so this is greedy: it takes the offer that saves the most bits, again and again.
import parallel
import ./draft { Draft, Goal }
import ./offers { Lead, Offer }

pub fn choose(goal: Goal, leads: [Lead]) -> Draft {
  blank = Draft(goal)
  opening = parallel.map(leads, lead => offers.make(lead, goal, blank)).join([])
  drafts = parallel.map(Priority.all, priority => complete(blank, goal, opening, priority))
  drafts.min_by(finished => finished.bits) else panic("there's a draft for each priority")
}

// Each can be led astray: one by a cheap part of a figure, and the other by a large and dear group
// that covers several cheap ones. So both are tried.
type Priority = saving_per_dancer | total_saving

// An offer's price, and whether it keeps the rules, hold only until the draft gets another group.
data Bid { offer: Offer, worth: F64, groups_before: Size }

fn Priority.worth(self, offer: Offer, goal: Goal) -> F64 {
  size = offer.group.members.size
  saving = F64(size * goal.bits_per_straggler - offer.bits)
  match self {
    :saving_per_dancer => saving / F64(size)
    :total_saving => saving
  }
}

fn is_worth_more(a: Bid, b: Bid) -> Bool { a.worth > b.worth }

// Places everyone who's waiting. The opening offers were made for a blank draft.
fn complete(take current: Draft, goal: Goal, opening: [Offer], priority: Priority) -> Draft {
  first_bids =
    opening.map(offer => Bid { offer, worth: priority.worth(offer, goal), groups_before: 0 })
  var bids = Heap.of(first_bids, is_worth_more)

  // A group may pay off only once others have joined it, so carry on to the end, and go back to
  // whichever draft was shortest with the rest as stragglers.
  var best = copy current, fewest_bits = current.bits_with_stragglers(goal)
  while bids.pop(is_worth_more) is some(bid) and bid.worth > 0.0 {
    groups_before = current.groups.size
    if bid.groups_before < groups_before {
      for offer in offers.make(bid.offer.lead, goal, current) {
        bids.push(Bid { offer, worth: priority.worth(offer, goal), groups_before }, is_worth_more)
      }

      continue
    }

    current.add(goal, bid.offer.group)
    bits = current.bits_with_stragglers(goal)
    if bits < fewest_bits { (best, fewest_bits) = (current, bits) }
  }

  best.add_stragglers(goal)
  best
}
