// Puts the floor and the programme into words and pictures.
import ./ask { Asks }
import ./call { Tally }
import ./chart { Panel }
import ./dance { Draft }
import ./figure { Dancer, Who, beats_per_bar, mate }
import ./floor { Floor, dancer_in }
import ./lines { Couple, Role }
import ./programme { Programme }

const stand_in_names: List<Text> = [
  "Morag", "Hamish", "Isla", "Fergus", "Elspeth", "Angus", "Catriona", "Dougal", "Eilidh", "Rab",
  "Shona", "Calum", "Mhairi", "Lachlan", "Effie", "Ewan", "Flora", "Murdo", "Ailsa", "Tam",
  "Kirsty", "Ruaridh", "Senga", "Alasdair", "Nessa",
]

// A stand-in's name is in parentheses, which a player's can't have.
fn name_in(couple: Couple, role: Role) -> Text {
  if couple.player(role) is some(name) { return name }
  count = stand_in_names.size
  "({stand_in_names[(2 * couple.id.floor_mod(count) + Int(role)) % count]})"
}

pub fn billing(card: Draft) -> Text {
  "\"{card.title}\", a {card.tune.bars}-bar {card.tune.name} by {card.composer}"
}

fn bar_of(floor: Floor) -> Text {
  if floor.beat < 0 { "intro" } else { "bar {floor.beat / beats_per_bar + 1}" }
}

pub fn hall(floor: Floor, asks: Asks, viewer: Str) -> Text {
  var rows: List<Text> = [
    "{billing(floor.dance.card)}: {bar_of(floor)}",
    "          ~ the band ~",
    "         larks    robins",
  ]
  for at, couple in floor.lines.couples {
    (way, note) = match floor.lines.neighbors_of(at) {
      none => ("..", "standing out")
      some(other) => if other > at { ("\\/", "ones") } else { ("/\\", "twos") }
    }

    if at > 0 and note != "twos" { rows.push("") }
    you = if couple.lark == viewer or couple.robin == viewer { "  <- you" } else { "" }
    lark = name_in(couple, :lark).pad_start(14)
    rows.push("{lark} {way} {name_in(couple, :robin).pad_end(14)}{note}{you}")
  }

  if not floor.waiting.is_empty() { rows.push("Waiting to come in: {floor.waiting.join(", ")}") }
  for promise in floor.promises { rows.push("Promised: {promise.lark} and {promise.robin}") }
  for ask in asks.standing {
    if ask.to is none { rows.push("Looking for a partner: {ask.from}") }
  }

  rows.join("\n")
}

// Says who is who in the set whose ones are at this position in the lines.
fn set_members(floor: Floor, ones: Int) -> Text {
  var members = List<Text>()
  for is_ones in [true, false] {
    couple = floor.lines.couples[if is_ones { ones } else { ones + 1 }]
    for role in Role.all {
      members.push("{dancer_in(is_ones, role).label} {name_in(couple, role)}")
    }
  }

  members.join("   ")
}

// Shows the viewer's set on this beat, or the set nearest the band if they aren't in one.
pub fn set(floor: Floor, viewer: Str) -> Text {
  top = if floor.lines.is_head_out { 1 } else { 0 }
  ones = if floor.part_of(viewer) is :dancing(own, _) { own } else { top }
  "{chart.draw([Panel { caption: bar_of(floor), frame: floor.frame() }])}\n{set_members(floor, ones)}"
}

// What a player is told if their partner is about to leave them behind.
pub fn farewell(floor: Floor, player: Str) -> Text? {
  if floor.is_promised(player) { return none }
  partner = try floor.lines.partner_of(player)
  "{partner} has gone to dance with {try floor.promised_to(partner)}."
}

// What a guest is told as a time through begins.
pub fn announcement(floor: Floor, guest: Str) -> Text {
  heading = "== {billing(floor.dance.card)} =="
  match floor.part_of(guest) {
    :watching | :waiting => heading
    :standing_out => "{heading}\nYou've reached the end of the hall. Catch your breath this time."
    :dancing(ones, dancer) => """
      {heading}
      Your set: {set_members(floor, ones)}
      You're {dancer.label}, {dancer.title}. Dance for: {groups_of(dancer)}.
      """
  }
}

fn groups_of(dancer: Dancer) -> Text {
  Who.all.filter(who => mate(who, dancer) is not none).map(who => who.name).join(", ")
}

// Lists the figures, each with its number and its bars.
pub fn card(draft: Draft) -> Text {
  var rows: List<Text> = [billing(draft)], done = 0
  for at, figure in draft.figures {
    bars = "{done + 1}-{done + figure.bars()}"
    rows.push("{"{at + 1}".pad_start(3)}. bars {bars.pad_end(6)} {figure.notation()}")
    done += figure.bars()
  }

  rows.join("\n")
}

pub fn dances(programme: Programme) -> Text {
  var rows: List<Text> = ["Playing:   {billing(programme.playing.card)}"]
  for dance in programme.requests { rows.push("Coming up: {billing(dance.card)}") }
  for dance in programme.book { rows.push("Later:     {billing(dance.card)}") }
  rows.join("\n")
}

pub fn score(rank: Int, name: Str, tally: Tally) -> Text {
  points = tally.points.with_noun("point", "points")
  "{"{rank}".pad_start(3)}. {name.pad_end(12)} {points}, best run {tally.best_streak}"
}
