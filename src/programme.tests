fn composed(title: Str, composer: Str) -> Dance {
  dance.accept(Draft { ..HouseDance.welcome.dance().card, title, composer })
}

fn Programme.next_titles(edit self, count: Size) -> List<Text> {
  var titles = List<Text>()
  for _ in 0..count {
    @move_on()
    titles.push(@playing.card.title)
  }

  titles
}

test "left alone, the band plays each house dance twice, and goes round again" {
  var programme = Programme()
  titles = [programme.playing.card.title] + programme.next_titles(15)
  once_round = HouseDance.all.flat_map(house => List.filled(2, "{house.title}"))
  expect titles == once_round + once_round
}

test "requests come next, in order and twice each, and then stay in the book" {
  var programme = Programme()
  expect programme.request(composed("A", "Ann")) == 0
  expect programme.request(composed("B", "Bob")) == 1
  expect programme.next_titles(5) == ["A", "A", "B", "B", "The Puffins' Reel"]
  expect programme.next_titles(11).last_items(4) == ["A", "A", "B", "B"]
}

test "a composer has one request at a time, and a revised dance replaces the old one" {
  var programme = Programme()
  _ = programme.request(composed("A", "Ann"))
  expect programme.request(composed("B", "Ann")) fails :one_dance_at_a_time
  programme.move_on()
  _ = programme.request(composed("A", "Ann"))
  _ = programme.next_titles(4)
  expect programme.book.count(each => each.card.title == "A") == 1
}

test "the requests and the book are both bounded" {
  var programme = Programme()
  for batch in 0..3 {
    for at in 0..max_requests { _ = programme.request(composed("{batch}", "P{at}")) }
    expect programme.request(composed("More", "Ann")) fails :too_many_dances
    _ = programme.next_titles(2 * max_requests)
    expect programme.book.size == max_book_size
  }
}

// Some guests submit a dance each, and then the band plays some times through.
type Count = Int where 0 <= it <= 45
data Round { first_guest: Count, guests: Count, times: Count }
type Rounds = List<Round> where it.size <= 6

test "the book has the house dances, and the guests' that were played last" (rounds: Rounds) {
  house = HouseDance.all.map(each => each.dance().card)
  var programme = Programme(), played = List<Text>()
  for round in [Round { first_guest: 0, guests: 20, times: 34 }] + rounds {
    for number in round.first_guest..round.first_guest + round.guests {
      _ = programme.request(composed(HouseDance.welcome.title, "P{number}")) catch Refusal(_) {
        continue
      }
    }

    for _ in 0..round.times {
      last = programme.playing.card
      programme.move_on()
      if not programme.is_repeat and not house.has(last) {
        played.retain(composer => composer != last.composer)
        played.push(last.composer)
      }

      playing = programme.playing.card
      played.retain(composer => composer != playing.composer)
      played = copy played.last_items(if house.has(playing) { 17 } else { 16 })

      book = programme.book.map(each => each.card)
      expect house.all(card => (card == playing) != book.has(card))
      expect book.filter(card => not house.has(card)).map(card => card.composer) == played
    }
  }
}
