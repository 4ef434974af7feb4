// The route that `r` proposes for a permit, and the reasons why the editor may have none to offer.
import idmap { Id }
import ./forms { Outcome }
import ./loads { Load }
import ./network { Leg, Network, Permit }
import ./routing { best_route, is_best, is_cut_off }

// The best route for a permit, which the clerk may save in place of the one that it has.
pub data Proposal { permit: Id<Permit>, route: List<Leg> }

// Why the editor has no route to offer.
pub type NoOffer = none_fits(from: Text, to: Text) | already_best | round_trip | already_there(Text)

pub NoOffer is Shown {
  fn text(self) -> Text {
    match self {
      :none_fits(from, to) => "No route from {from} to {to} fits this load."
      :already_best => "Already on the best route."
      :round_trip => "This permit ends where it starts, so route it by hand."
      :already_there(junction) => "The route already ends at {junction}."
    }
  }
}

pub fn Proposal.of(roads: Network, id: Id<Permit>) -> Proposal {
  spec was = roads.permits.at(id)
  spec load = Load { weight: was.weight, height: was.height }
  claim if succeeds {
    result.permit == id and is_best(roads, load, was.from, was.to, was.route, result.route)
  }

  // Whichever reason it gives is true.
  claim (fails NoOffer.round_trip) == (was.from == was.to)
  claim if fails NoOffer.none_fits(_, _) { is_cut_off(roads, load, was.from, was.to) }
  claim if fails NoOffer.already_best {
    is_best(roads, load, was.from, was.to, was.route, was.route)
  }

  permit = roads.permits.at(id)
  if permit.from == permit.to { fail NoOffer.round_trip }
  route = best_route(roads, Load.of(permit), permit.from, permit.to, permit.route)
    else fail NoOffer.none_fits(permit.from, permit.to)

  // Ties go to the saved route, so if that's as good as any, it's the one that was found.
  if route == permit.route { fail NoOffer.already_best }
  Proposal { permit: id, route }
}

pub fn Proposal.apply(self, edit roads: Network) -> Outcome {
  claim if succeeds {
    roads.permits.get(@permit) == Permit { ..(old roads).permits.at(@permit), route: @route }
      and network.only_permit_differs(old roads, roads, @permit)
  }

  permit = Permit { ..roads.permits.at(@permit), route: @route }

  // allow(slow-guard): it looks at each leg once, as the route's own check does.
  roads.update_permit(@permit, permit)
  Outcome { message: "Rerouted {permit.name}.", selection: :permit(@permit) }
}
