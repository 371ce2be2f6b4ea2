import ./canvas { Canvas, white }
import ./lettering
import ./loops { Note }
import ./samples { usual_summer }
import ./wall { Tile, Wall }

const plain = Tile { home: :ada, first_slot: 40 }

fn delivery(from: Resident, to: Resident, receiver: Resident, supposed: Resident) -> Delivery {
  note = Note { tile: plain, from, to }
  Delivery { note, receiver, supposed, by_pigeon: false, is_new_love: false }
}

// Returns the news when Cleo falls for Dario, after a first delivery between the two.
fn news_after(first: Delivery) -> Text? {
  var gossip = Gossip(Plan.usual())
  expect gossip.hear(first) is none
  gossip.hear(Delivery { ..delivery(:dario, :cleo, :cleo, :dario), is_new_love: true })
}

test "a romance is traced to the first tile between the two, whichever of them got it" {
  opening = "Cleo falls for Dario. It began when "
  stray = delivery(:cleo, :bruno, :dario, :cleo)
  expect news_after(stray) == opening + "Dario got a tile that Cleo meant for Bruno."
  expect news_after(Delivery { ..stray, by_pigeon: true })
    == opening + "a pigeon gave Dario a tile that Cleo meant for Bruno."
  expect news_after(delivery(:ada, :bruno, :dario, :cleo))
    == opening + "Dario mistook a tile from Ada for Cleo's."
  expect news_after(delivery(:ada, :cleo, :cleo, :dario))
    == opening + "Cleo mistook a tile from Ada for Dario's."
  expect news_after(delivery(:cleo, :dario, :dario, :cleo)) == opening + "Cleo wrote to Dario."
}

test "a romance that began with a mistaken sender says so, though a pigeon took the tile astray" {
  var gossip = Gossip(Plan.usual())
  _ = gossip.hear(Delivery { ..delivery(:ada, :bruno, :nonna, :gilda), by_pigeon: true })
  expect gossip.hear(Delivery { ..delivery(:nonna, :gilda, :gilda, :nonna), is_new_love: true })
    == "Gilda falls for Nonna. It began when Nonna mistook a tile from Ada for Gilda's."
}

test "however a romance began, the gossip names both people in saying so" {
  (receiver, supposed) = (each(Resident.all), each(Resident.all))
  if receiver == supposed { return }
  for from in Resident.all {
    for to in Resident.all {
      for by_pigeon in [false, true] {
        var gossip = Gossip(Plan.usual())
        first = Delivery { ..delivery(from, to, receiver, supposed), by_pigeon, is_new_love: true }
        answer = Delivery { ..delivery(receiver, supposed, supposed, receiver), is_new_love: true }
        for got in [first, answer] {
          news = gossip.hear(got) else panic("a new love is news")
          (_, some(beginning)) = news.cut_text("It began when") else panic("it has no beginning")
          expect beginning.contains(receiver.title) and beginning.contains(supposed.title)
        }
      }
    }
  }
}

test "the grandmother's pink is news now and then" {
  tile = Wall(:fede).slots.filter_map(held => held).first_where(tile => tile.is_pink())
    else panic("no pink")
  pink = Delivery {
    ..delivery(:fede, :elio, :nonna, :fede),
    note: Note { tile, from: :fede, to: :elio },
  }

  var gossip = Gossip(Plan.usual())
  expect gossip.hear(delivery(:fede, :nonna, :nonna, :elio)) is none
  expect List.filled_by(49, _ => gossip.hear(pink)).filter_map(news => news) == [
    "Nonna has had 1 pink tile. She only wanted to dry her sheets.",
    "Nonna has had 25 pink tiles. She only wanted to dry her sheets.",
  ]
  expect gossip.summary()
    == "50 delivered, 49 to the wrong balcony, 1 put down to the wrong sender, 0 by pigeon."
  expect gossip.last_word() == "The end. Tiles delivered: 50. To the wrong balcony: 49."
}

// A character that has no letter would end the program.
test "every romance can be lettered, and fits in a caption beside a five-digit date" {
  var paper = Canvas(1, 1)
  (from, to) = (each(Resident.all), each(Resident.all))
  for receiver in Resident.all {
    for supposed in Resident.all {
      for by_pigeon in [false, true] {
        var gossip = Gossip(Plan.usual())
        got = Delivery { ..delivery(from, to, receiver, supposed), by_pigeon, is_new_love: true }
        news = gossip.hear(got) else panic("a new love is news")
        lettering.write(edit paper, 0, 0, news, white)
        expect 14 + lettering.width("Day 99999") + 20 + lettering.width(news) <= 1280
      }
    }
  }
}

test "the account has a row for each wall" {
  rows = account(usual_summer(1)).lines()
  expect rows.size == 13
  expect rows[0].words().list()[..5] == ["Wall", "of", "Loves", "Ada", "Bruno"]
  expect rows[2].words().list().join(" ") == "Bruno Ada . 293 . . . . . . . . . . 27"
}

test "the usual opening caption is kept just when it's true" {
  for (text, is_true) in [
    ("", true),
    ("Ada flirt Bruno\nLupe sleuth Milo\nBruno dreamer\nMilo faithful Ada", true),
    ("loop Nonna Milo\nwashing sheet 3", true),
    ("loop Nonna Milo\nwashing socks 3", false),
    ("Ada faithful Milo", false),
    ("Lupe dreamer", false),
  ] {
    expect Gossip(plans.parse(text)).headline
      == if is_true {
        "Ada loves Bruno, Lupe loves Milo, and Nonna has sheets to dry."
      } else {
        "Summer begins."
      }
  }
}
