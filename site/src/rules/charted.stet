// The nights that the keeper has charted. Each brings in one new idea.
import ./compass { Point }
import ./headland { Tower }
import ./land { Column, Land, Plot, Row }
import ./night { Night }
import ./pipe { Kind, Knots, Pipe }
import ./pitch { Pitch }
import ./score { Beat, Eighths }
import ./wind { Gust }

pub const nights: List<Night> = [
  three_blind_mice,
  frere_jacques,
  twinkle,
  drunken_sailor,
  amazing_grace,
  going_home,
  scarborough_fair,
  ode_to_joy,
]

const g3 = 55
const c4 = 60
const d4 = 62
const e4 = 64
const f4 = 65
const g4 = 67
const a4 = 69
const b4 = 71
const c5 = 72
const d5 = 74

fn beat(from: Point, knots: Knots, eighths: Eighths, take wanted: List<Pitch>) -> Beat {
  Beat { gust: Gust { from, knots }, eighths, wanted }
}

fn tower(kind: Kind, note: Pitch, mouth: Point, column: Column, row: Row) -> Tower {
  Tower { plot: Plot { column, row }, pipe: Pipe.tuned(kind, note), mouth }
}

const three_blind_mice = Night {
  title: "Three Blind Mice",
  advice: "Three winds will blow tonight, and each wants its own note. Raise a tower for each "
    + "wind, turn its mouth to meet it, and cut the pipe to pitch.",
  kinds: [:flute],
  land: Land.from_map("~~.... ...... ~..... ~~~..."),
  eighth: 300ms,
  beats: [
    beat(:south_west, 12, 2, [e4]),
    beat(:west, 13, 2, [d4]),
    beat(:north_west, 14, 3, [c4]),
    beat(:west, 6, 1, []),
    beat(:south_west, 16, 2, [e4]),
    beat(:west, 18, 2, [d4]),
    beat(:north_west, 20, 4, [c4]),
  ],
  keepers_plan: [
    tower(:flute, e4, :south_west, 1, 2),
    tower(:flute, d4, :west, 2, 1),
    tower(:flute, c4, :north_west, 4, 1),
  ],
}

const frere_jacques = Night {
  title: "Frère Jacques",
  advice: "A mouth catches half of a glancing wind, so the northerly will make a second pipe "
    + "howl. Stand that one in the wake of another tower, where the wind is halved again.",
  kinds: [:flute],
  land: Land.from_map("~~~... ~..... ...... ~~...."),
  eighth: 250ms,
  beats: [
    beat(:south, 12, 2, [c4]),
    beat(:south_west, 12, 2, [d4]),
    beat(:west, 14, 2, [e4]),
    beat(:south, 14, 2, [c4]),
    beat(:south, 16, 2, [c4]),
    beat(:south_west, 16, 2, [d4]),
    beat(:west, 18, 2, [e4]),
    beat(:south, 18, 2, [c4]),
    beat(:west, 18, 2, [e4]),
    beat(:north_west, 20, 2, [f4]),
    beat(:north, 24, 4, [g4]),
    beat(:west, 20, 2, [e4]),
    beat(:north_west, 20, 2, [f4]),
    beat(:north, 28, 4, [g4]),
  ],
  keepers_plan: [
    tower(:flute, c4, :south, 4, 3),
    tower(:flute, d4, :south_west, 2, 3),
    tower(:flute, e4, :west, 1, 1),
    tower(:flute, f4, :north_west, 3, 2),
    tower(:flute, g4, :north, 3, 0),
  ],
}

const twinkle = Night {
  title: "Twinkle, Twinkle",
  advice: "The horns have come. They sleep through a light wind, and above 40 knots they jump a "
    + "fifth. So one horn can play both the C and the G.",
  kinds: [:flute, :horn],
  land: Land.from_map("~~.... ~..... ...... ~~~..."),
  eighth: 260ms,
  beats: [
    beat(:south, 22, 2, [c4]),
    beat(:south, 26, 2, [c4]),
    beat(:south, 42, 2, [g4]),
    beat(:south, 42, 2, [g4]),
    beat(:south_west, 30, 2, [a4]),
    beat(:south_west, 32, 2, [a4]),
    beat(:south, 44, 4, [g4]),
    beat(:west, 34, 2, [f4]),
    beat(:west, 34, 2, [f4]),
    beat(:north_west, 36, 2, [e4]),
    beat(:north_west, 38, 2, [e4]),
    beat(:north, 38, 2, [d4]),
    beat(:north, 40, 2, [d4]),
    beat(:north_east, 40, 4, [c4]),
  ],
  keepers_plan: [
    tower(:horn, c4, :south, 2, 2),
    tower(:horn, a4, :south_west, 2, 0),
    tower(:horn, f4, :west, 1, 2),
    tower(:horn, e4, :north_west, 4, 1),
    tower(:horn, d4, :north, 3, 3),
    tower(:horn, c4, :north_east, 5, 0),
  ],
}

const drunken_sailor = Night {
  title: "Drunken Sailor",
  advice: "The north-easter is strong enough to make a horn jump. Turn a mouth one point aside, "
    + "and it takes just half.",
  kinds: [:flute, :horn],
  land: Land.from_map("~~..#. ~..... ..#... ~~...."),
  eighth: 190ms,
  beats: [
    beat(:south_east, 22, 2, [a4]),
    beat(:south_east, 22, 1, [a4]),
    beat(:south_east, 24, 1, [a4]),
    beat(:south_east, 24, 2, [a4]),
    beat(:south_east, 26, 1, [a4]),
    beat(:south_east, 26, 1, [a4]),
    beat(:south_east, 28, 2, [a4]),
    beat(:south, 30, 2, [d4]),
    beat(:south_west, 32, 2, [f4]),
    beat(:south, 44, 2, [a4]),
    beat(:west, 34, 2, [g4]),
    beat(:west, 34, 1, [g4]),
    beat(:west, 36, 1, [g4]),
    beat(:west, 36, 2, [g4]),
    beat(:west, 38, 1, [g4]),
    beat(:west, 38, 1, [g4]),
    beat(:west, 40, 2, [g4]),
    beat(:north_west, 40, 2, [c4]),
    beat(:north_east, 48, 2, [e4]),
    beat(:north_west, 52, 4, [g4]),
  ],
  keepers_plan: [
    tower(:flute, a4, :south_east, 5, 0),
    tower(:horn, d4, :south, 5, 2),
    tower(:horn, f4, :south_west, 1, 1),
    tower(:horn, g4, :west, 3, 3),
    tower(:horn, c4, :north_west, 1, 2),
    tower(:horn, e4, :east, 5, 1),
  ],
}

const amazing_grace = Night {
  title: "Amazing Grace",
  advice: "Reeds wake at a breath and soon jump a fourth, which suits this tune. Keeping them "
    + "quiet is the hard part, so put the crags to work.",
  kinds: [:flute, :horn, :reed],
  land: Land.from_map("~.#... ~..... .#.... ~~..#."),
  eighth: 290ms,
  beats: [
    beat(:south_west, 12, 2, [d4]),
    beat(:south_west, 22, 4, [g4]),
    beat(:west, 16, 1, [b4]),
    beat(:south_west, 22, 1, [g4]),
    beat(:west, 20, 4, [b4]),
    beat(:north_west, 14, 2, [a4]),
    beat(:south_west, 24, 4, [g4]),
    beat(:south, 16, 2, [e4]),
    beat(:south_west, 18, 4, [d4]),
    beat(:south_west, 20, 2, [d4]),
    beat(:south_west, 28, 4, [g4]),
    beat(:west, 24, 1, [b4]),
    beat(:south_west, 30, 1, [g4]),
    beat(:west, 26, 4, [b4]),
    beat(:north_west, 20, 2, [a4]),
    beat(:north, 44, 6, [d5]),
  ],
  keepers_plan: [
    tower(:flute, e4, :south, 4, 0),
    tower(:reed, a4, :north_west, 3, 0),
    tower(:reed, d4, :south_west, 3, 1),
    tower(:flute, b4, :west, 2, 1),
  ],
}

const going_home = Night {
  title: "Going Home",
  advice: "Tonight there are chords. A sheltered pipe sits out the soft gusts, and joins in when "
    + "the same wind blows harder.",
  kinds: [:flute, :horn, :reed],
  land: Land.from_map("~~.#.. ~..... #..... ~..#.."),
  eighth: 310ms,
  beats: [
    beat(:south_west, 14, 3, [e4]),
    beat(:west, 16, 1, [g4]),
    beat(:west, 24, 4, [g4, c4]),
    beat(:south_west, 18, 3, [e4]),
    beat(:south, 18, 1, [d4]),
    beat(:south_east, 20, 4, [c4]),
    beat(:south, 20, 3, [d4]),
    beat(:south_west, 26, 1, [e4, c4]),
    beat(:west, 28, 3, [g4, c4]),
    beat(:south_west, 30, 1, [e4, c4]),
    beat(:north, 36, 8, [d4, g3]),
  ],
  keepers_plan: [
    tower(:flute, e4, :south_west, 5, 3),
    tower(:reed, c4, :south_east, 5, 2),
    tower(:flute, g3, :north_east, 2, 0),
    tower(:reed, d4, :north_west, 3, 2),
    tower(:flute, c4, :west, 1, 2),
    tower(:flute, g4, :west, 1, 1),
    tower(:flute, d4, :south, 4, 2),
  ],
}

const scarborough_fair = Night {
  title: "Scarborough Fair",
  advice: "This tune has eight different notes, and the keeper plays them on four towers. Every "
    + "pipe has to jump, and most have to shelter a neighbor.",
  kinds: [:flute, :horn, :reed],
  land: Land.from_map("~.#... ...... ~#.... ~~...."),
  eighth: 240ms,
  beats: [
    beat(:south_west, 22, 4, [d4]),
    beat(:south_west, 24, 2, [d4]),
    beat(:south_west, 42, 4, [a4]),
    beat(:south_west, 42, 2, [a4]),
    beat(:west, 28, 3, [e4]),
    beat(:north_west, 30, 1, [f4]),
    beat(:west, 30, 2, [e4]),
    beat(:south_west, 32, 6, [d4]),
    beat(:south_west, 8, 2, []),
    beat(:south_west, 42, 2, [a4]),
    beat(:north_west, 44, 2, [c5]),
    beat(:north, 48, 4, [d5]),
    beat(:north_west, 48, 2, [c5]),
    beat(:south_west, 50, 2, [a4]),
    beat(:west, 52, 2, [b4]),
    beat(:north_east, 54, 2, [g4]),
    beat(:south_west, 56, 6, [a4]),
  ],
  keepers_plan: [
    tower(:horn, d4, :south_west, 4, 2),
    tower(:horn, e4, :west, 3, 1),
    tower(:horn, f4, :north_west, 2, 2),
    tower(:horn, g4, :north, 5, 3),
  ],
}

const ode_to_joy = Night {
  title: "Ode to Joy",
  advice: "The great gale veers right round the compass. A mouth in deep shelter can ignore the "
    + "wind that it faces, and answer the winds on either side.",
  kinds: [:flute, :horn, :reed],
  land: Land.from_map("~..#.. ...... #..... ~..#.."),
  eighth: 250ms,
  beats: [
    beat(:south, 22, 2, [e4]),
    beat(:south, 22, 2, [e4]),
    beat(:south_west, 24, 2, [f4]),
    beat(:west, 26, 2, [g4]),
    beat(:west, 28, 2, [g4]),
    beat(:north_west, 30, 2, [f4]),
    beat(:north, 32, 2, [e4]),
    beat(:north_east, 34, 2, [d4]),
    beat(:east, 36, 2, [c4]),
    beat(:east, 36, 2, [c4]),
    beat(:south_east, 38, 2, [d4]),
    beat(:south, 40, 2, [e4]),
    beat(:south, 40, 3, [e4]),
    beat(:south_east, 48, 1, [d4]),
    beat(:south_east, 56, 6, [d4]),
  ],
  keepers_plan: [
    tower(:horn, e4, :north, 1, 3),
    tower(:horn, g4, :west, 4, 1),
    tower(:flute, d4, :east, 2, 0),
    tower(:reed, f4, :west, 4, 0),
    tower(:reed, c4, :north_east, 3, 2),
    tower(:flute, e4, :south_west, 5, 0),
  ],
}
