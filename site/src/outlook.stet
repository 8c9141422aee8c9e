// What a player should steer for if their hunch is right. It's worked out from their own hope,
// their hunch and the story, so it can't say whether the hunch is right.
import ./deal { Deal }
import ./hopes { Hope }
import ./map { Scene, grants, is_route, leads_to }
import ./players { Both }
import ./story { Story }

pub data Prospect { key scene: Scene, keeps_it_open: Bool }

// There's a prospect for each event on the table.
pub data Outlook { ending: Scene, prospects: List<Prospect> }

pub fn Outlook.of(told: Story, own: Hope, hunch: Hope) -> Outlook? {
  claim (result is none) == (own.question == hunch.question)
  claim if result is some(outlook) {
    grants(outlook.ending, own)
      and grants(outlook.ending, hunch)
      and outlook.prospects.size == told.options().size
      and (every i, prospect in outlook.prospects { prospect.scene == told.options()[i] })
  }

  ending = (try Deal.for_hopes(Both { first: own, second: hunch })).agreement
  prospects =
    told.options().map(scene => Prospect { scene, keeps_it_open: leads_to(scene, ending) })
  Outlook { ending, prospects }
}

pub fn Outlook.is_out_of_reach(self) -> Bool {
  claim result == every prospect in @prospects { not prospect.keeps_it_open }

  not @prospects.any(prospect => prospect.keeps_it_open)
}

// An ending is a route to itself.
spec fn runs_between(route: [Scene], from: Scene, to: Scene) -> Bool {
  is_route(route) and route.first() == from and route.last() == to
}

// An event keeps it open exactly when a route leads from it to the ending: there's a route if it
// does, and no `route` is one if it doesn't. This is said of the map itself, and not of `leads_to`.
pub proof fn keeping_it_open_means_a_route(
  told: Story,
  own: Hope,
  hunch: Hope,
  at: Int,
  route: [Scene],
) {
  claim if Outlook.of(told, own, hunch) is some(outlook)
      and outlook.prospects.get(at) is some(prospect) {
    if prospect.keeps_it_open {
      runs_between(
        map.route_between(prospect.scene, outlook.ending),
        prospect.scene,
        outlook.ending,
      )
    } else {
      not runs_between(route, prospect.scene, outlook.ending)
    }
  }

  if is_route(route) and route.size > 0 { map.routes_are_found(route, 0) }
}
