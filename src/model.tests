// A slow and plain version of the rules, written from SPEC.md. It works on a sketch's characters,
// and calls nothing of the program's.
import random
import ./bay { Bay }
import ./helpers { to_place }

pub type Place = (Int, Int)  // column and row
pub data Model { marks: Map<Place, u8> }

// A small, crowded bay, which may or may not be winnable.
pub fn Model.new(seed: Int) -> Model {
  var rng = random.new(seed), deck = copy "RDDKos=j####".bytes
  deck.grow_to(35, '.')
  rng.shuffle(edit deck)
  var marks = Map<Place, u8>()
  for i, mark in deck { marks[(i % 7, i / 7)] = mark }
  Model { marks }
}

pub fn Model.of(bay: Bay) -> Model {
  var marks = Map<Place, u8>()
  for square, terrain in bay.terrain { marks[to_place(square)] = terrain.mark }
  for flag in bay.neighbors { marks[to_place(flag.square)] = flag.nation.initial }
  marks[to_place(bay.rowboat)] = 'R'
  Model { marks }
}

pub fn Model.sketch(self) -> Text {
  @marks.map((place, mark) => "{if place.0 == 0 { "\n" } else { " " }}{Char(mark)}").join("").trim()
}

// The initial of the nation that owns the place.
pub fn Model.owner(self, buoys: [Place], place: Place) -> u8? {
  if @marks.get(place) == '#' { return none }
  var best = Int.max_value(), nations = Set<u8>()
  for (x, y), mark in @marks {
    nation = if buoys.has((x, y)) { 'R' } else { mark }
    if nation is not 'A'..='Z' { continue }
    distance = (x - place.0).pow(2) + (y - place.1).pow(2)
    if distance < best {
      best = distance
      nations.clear()
    }

    if distance == best { nations.add(nation) }
  }

  if nations.size == 1 { nations.keys()[0] } else { none }
}

pub fn Model.wins(self, buoys: [Place]) -> Bool {
  var ours = Set<Place>()
  for place, mark in @marks {
    is_ours = @owner(buoys, place) == 'R'
    if (if is_ours { mark is '=' | 'j' } else { mark is 'o' | 's' }) { return false }
    if is_ours { ours.add(place) }
  }

  erase_piece(edit ours, ours.keys()[0])
  ours.is_empty()
}

fn erase_piece(edit places: Set<Place>, start: Place) {
  if not places.swap_remove(start) { return }
  (x, y) = start
  for next in [(x - 1, y), (x + 1, y), (x, y - 1), (x, y + 1)] { erase_piece(edit places, next) }
}

// The places that have any of these marks, in reading order.
pub fn Model.marked(self, marks: Str) -> List<Place> {
  @marks.keys().filter(place => marks.bytes.has(@marks[place]))
}

pub fn Model.claimed(self, buoys: [Place], marks: Str) -> List<Place> {
  @marked(marks).filter(place => @owner(buoys, place) == 'R')
}

pub fn Model.unclaimed(self, buoys: [Place], marks: Str) -> List<Place> {
  @marked(marks).filter(place => @owner(buoys, place) != 'R')
}

// The Republic's waters that the rowboat can't reach, in reading order.
pub fn Model.cut_off(self, buoys: [Place]) -> List<Place> {
  ours = @claimed(buoys, "R.os=j")
  var unreached = Set.of(ours)
  erase_piece(edit unreached, @marked("R")[0])
  ours.filter(place => unreached.has(place))
}

pub fn Model.open_water(self) -> List<Place> {
  @marks.keys().filter(place => @marks.get(place) == '.')
}

// Tries every way to add up to `spare` buoys from `places`.
pub fn Model.can_win(self, buoys: [Place], places: [Place], spare: Int) -> Bool {
  if @wins(buoys) { return true }
  if spare == 0 { return false }
  for i, place in places {
    if @can_win(buoys + [place], places[i + 1..], spare - 1) { return true }
  }

  false
}
