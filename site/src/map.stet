// The story's map, which all the tales share. It has the opening in the middle, a ring of scenes
// for each turn, and the nine endings round the rim. A scene leads to the nearest few in the next
// ring.
import ./hopes { Hope }

pub const turn_count = 6
pub const scene_count = 44

pub type Scene = Int where 0 <= it < scene_count

pub const opening: Scene = 0
pub const endings: List<Scene> = [35, 36, 37, 38, 39, 40, 41, 42, 43]

// The turn on which a scene can happen.
pub table ring(scene: Scene) -> Size {
  0       => 0
  1..=4   => 1
  5..=10  => 2
  11..=16 => 3
  17..=25 => 4
  26..=34 => 5
  else    => 6
}

pub fn scenes_in(wanted_ring: Int) -> List<Scene> {
  var scenes = List<Scene>()
  for scene in 0..scene_count {
    if ring(scene) == wanted_ring { scenes.push(scene) }
  }

  scenes
}

pub table exits(scene: Scene) -> List<Scene> {
  0    => [1, 2, 3, 4]
  1    => [5, 6, 9, 10]
  2    => [5, 6, 7, 8]
  3    => [6, 7, 8, 9]
  4    => [5, 8, 9, 10]
  5    => [11, 12, 13, 16]
  6    => [11, 12, 13, 14]
  7    => [12, 13, 14, 15]
  8    => [13, 14, 15, 16]
  9    => [11, 14, 15, 16]
  10   => [11, 12, 15, 16]
  11   => [17, 18, 25]
  12   => [18, 19, 20]
  13   => [19, 20, 21]
  14   => [21, 22, 23]
  15   => [22, 23, 24]
  16   => [17, 24, 25]
  17   => [26, 27, 34]
  18   => [26, 27, 28]
  19   => [27, 28, 29]
  20   => [28, 29, 30]
  21   => [29, 30, 31]
  22   => [30, 31, 32]
  23   => [31, 32, 33]
  24   => [32, 33, 34]
  25   => [26, 33, 34]
  26   => [35, 36, 43]
  27   => [35, 36, 37]
  28   => [36, 37, 38]
  29   => [37, 38, 39]
  30   => [38, 39, 40]
  31   => [39, 40, 41]
  32   => [40, 41, 42]
  33   => [41, 42, 43]
  34   => [35, 42, 43]
  else => []
}

// The two hopes that an event makes likelier, or the three that an ending grants.
pub table leanings(scene: Scene) -> List<Hope> {
  0  => []
  1  => [:sold, :farewell]
  2  => [:leaves, :shared]
  3  => [:returns, :friendship]
  4  => [:stays, :love]
  5  => [:stays, :farewell]
  6  => [:kept, :farewell]
  7  => [:returns, :shared]
  8  => [:sold, :friendship]
  9  => [:stays, :shared]
  10 => [:leaves, :love]
  11 => [:stays, :love]
  12 => [:kept, :farewell]
  13 => [:leaves, :friendship]
  14 => [:returns, :friendship]
  15 => [:shared, :friendship]
  16 => [:sold, :love]
  17 => [:kept, :love]
  18 => [:leaves, :farewell]
  19 => [:leaves, :kept]
  20 => [:returns, :kept]
  21 => [:shared, :friendship]
  22 => [:returns, :friendship]
  23 => [:returns, :sold]
  24 => [:stays, :love]
  25 => [:sold, :love]
  26 => [:leaves, :love]
  27 => [:leaves, :farewell]
  28 => [:kept, :farewell]
  29 => [:kept, :friendship]
  30 => [:shared, :friendship]
  31 => [:returns, :shared]
  32 => [:returns, :sold]
  33 => [:stays, :sold]
  34 => [:stays, :love]
  35 => [:leaves, :kept, :love]
  36 => [:leaves, :sold, :farewell]
  37 => [:stays, :kept, :farewell]
  38 => [:returns, :kept, :friendship]
  39 => [:leaves, :shared, :friendship]
  40 => [:returns, :shared, :farewell]
  41 => [:returns, :sold, :love]
  42 => [:stays, :sold, :friendship]
  43 => [:stays, :shared, :love]
}

pub fn is_ending(scene: Scene) -> Bool { ring(scene) == turn_count }

pub fn grants(scene: Scene, hope: Hope) -> Bool { is_ending(scene) and leanings(scene).has(hope) }

pub fn leads_to(from: Scene, to: Scene) -> Bool {
  claim terminates
  decreases scene_count - from

  if from >= to { return from == to }
  exits(from).any(next => leads_to(next, to))
}

pub fn endings_ahead(scene: Scene) -> List<Scene> {
  endings.filter(ending => leads_to(scene, ending))
}

// The endings that are given up by going from one scene to the next.
pub fn endings_closed(from: Scene, next: Scene) -> List<Scene> {
  endings_ahead(from).filter(ending => not leads_to(next, ending))
}

// Each scene of a route is an exit of the one before it.
pub spec fn is_route(scenes: [Scene]) -> Bool {
  every i in 1..scenes.size { exits(scenes[i - 1]).has(scenes[i]) }
}

pub proof fn exits_lead_outward(scene: Scene) {
  claim every next in exits(scene) { next > scene and ring(next) == ring(scene) + 1 }
}

// `leads_to` overlooks no route, and `route_between` shows that it invents none.
pub proof fn routes_are_found(scenes: [Scene], at: Int) {
  require is_route(scenes) and 0 <= at < scenes.size
  claim scenes[at] <= scenes[scenes.size - 1]
  claim leads_to(scenes[at], scenes[scenes.size - 1])

  if at + 1 < scenes.size { routes_are_found(scenes, at + 1) }
}

// Where there's a choice, this takes the scene that has most in common with `to`, so that the route
// reads as a story that was heading there.
pub fn route_between(from: Scene, to: Scene) -> List<Scene> {
  proved require leads_to(from, to)
  claim result.first() == from and result.last() == to and is_route(result)
  claim every scene in result { leads_to(scene, to) }

  var route: List<Scene> = [from], here = from
  while here != to {
    invariant route.first() == from and route.last() == here and is_route(route)

    ways = exits(here).filter(next => leads_to(next, to))
    here = ways.max_by(next => leanings(next).count(hope => leanings(to).has(hope)))
      else panic("a scene that leads somewhere has an exit that does")
    route.push(here)
  }

  route
}
