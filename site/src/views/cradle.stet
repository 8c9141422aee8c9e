// The four characters' hands, with their relationships strung between them.
import ../bonds { Bond, Character, Pair, pairs }
import ../map { Scene }
import ../tale { Person, Tale }
import ./figure { Finger }

const hand_outline = """
  M -25 12 L -27 -12 C -45 -22 -56 -40 -64 -56 C -69 -66 -78 -74 -82 -82 C -86 -92 -74 -98 -65 -90
  C -54 -81 -50 -68 -40 -63 C -35 -62 -35 -72 -36 -86 C -39 -108 -44 -130 -46 -152
  C -47 -166 -31 -168 -28 -155 C -24 -136 -20 -118 -16 -101 Q -13 -97 -12 -102
  C -12 -125 -11 -148 -10 -169 C -9 -183 8 -183 8 -169 C 9 -147 9 -124 9 -102 Q 11 -97 13 -101
  C 17 -120 21 -139 25 -157 C 28 -169 43 -166 42 -153 C 39 -133 35 -113 32 -94 Q 33 -89 36 -92
  C 43 -103 49 -115 55 -125 C 61 -135 73 -128 69 -118 C 62 -102 54 -88 49 -74
  C 45 -50 40 -28 27 -10 L 26 12 Z
  """

const palm_lines = """
  M -33 -64 Q -8 -52 -6 -16 M -30 -72 Q 4 -68 26 -48 M -6 -84 Q 18 -72 43 -72
  M -35 -120 l 10 -2 M -7 -128 h 11 M 21 -120 l 10 2 M 45 -98 l 8 4 M -58 -56 l 9 -7
  """

const knot = "M -13 0 C -13 -17 13 17 13 0 C 13 -17 -13 17 -13 0 M 0 -13 C 17 -13 -17 13 0 13 C 17 13 -17 -13 0 -13"

// The loops that the last scene of `path` tugged are labeled.
pub view Cradle(words: Tale, path: [Scene]) {
  summary = pairs.map(pair => "{words.names(pair)}: {words.bond(pair, path).name}.").join(" ")
  latest = path.last() else return

  <svg class="cradle" viewBox="-360 -290 720 580" role="img" aria-label={summary}>
    for pair in pairs key (pair.low, pair.high) {
      <Loop pair={pair} bond={words.bond(pair, path)}/>
    }
    for character in 0..4 {
      <Hand character={character} person={words.cast[character]}/>
    }
    for tug in words.events[latest].tugs key (tug.pair.low, tug.pair.high) {
      <Tag pair={tug.pair} bond={words.bond(tug.pair, path)}/>
    }
  </svg>
}

// Each kind of string, as it's drawn between the two hands at the top.
pub view StringKey() {
  <section class="string-key">
    <h2>"The five kinds of string"</h2>
    <p class="aside">
      "A string shows how two characters stand. Events pull it tighter or let it go, from frayed to "
      "knotted."
    </p>
    <ul>
      for bond in Bond.all {
        <li>
          <svg viewBox="-150 -212 300 116" aria-hidden="true">
            <Loop pair={pairs[0]} bond={bond}/>
          </svg>
          {bond.name}
        </li>
      }
    </ul>
  </section>
}

view Loop(pair: Pair, bond: Bond) {
  <g class="loop {bond.name}">
    for i, strand in figure.strands(pair, bond) key i {
      <path class="strand" d={strand} pathLength="100"/>
    }
    if bond == :knotted {
      <path class="knot" d={knot} transform="translate({figure.tag_point(pair, bond).svg()})"/>
    }
  </g>
}

view Tag(pair: Pair, bond: Bond) {
  at = figure.tag_point(pair, bond).moved(0.0, if bond is :knotted | :close { 42.0 } else { 0.0 })

  <text class="tag" x={at.x} y={at.y}>{bond.name}</text>
}

view Hand(character: Character, person: Person) {
  side = figure.mirror(character)

  <g class="hand hand-{character}" transform={figure.hand_transform(character)}>
    <path class="skin" d={hand_outline}/>
    <path class="lines" d={palm_lines}/>
    <path class="sleeve" d="M -35 26 Q -52 60 -50 150 H 51 Q 53 60 36 26 Z"/>
    <rect class="sleeve" x="-34" y="2" width="69" height="28" rx="7"/>
    <path class="lines" d="M -22 8 v 16 m 11 0 v -16 m 11 0 v 16 m 11 0 v -16 m 11 0 v 16"/>
    for finger in Finger.all {
      <path
        class="wrap"
        d="M -10 0 Q 0 7 10 0"
        transform="translate({finger.x} {finger.y}) rotate({finger.lean})"
      />
    }
  </g>
  <text
    class="name"
    x={-240.0 * side.x}
    y={258.0 * side.y}
    text-anchor={if side.x > 0.0 { "start" } else { "end" }}
  >
    {person.name} <tspan>" {person.role}"</tspan>
  </text>
}
