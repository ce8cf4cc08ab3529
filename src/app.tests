// These play the game with only the tools that a player has, to show that it can be won.
import random
import ./grid { Spot }
import ./growth
import ./helpers { bury_cell, move_to, pass_days, set_furnace, set_reach, spots_where }
import ./screens
import ./sheet { Sheet }
import ./town { Event }

fn App.cool(edit self) {
  set_furnace(edit @shop, :off)
  while not growth.is_cold(@shop.temperatures.hottest()) { @advance() }
}

// The screen has to tell the truth about work that's hot, work that's ready, and the next order.
fn App.cool_and_deliver(edit self) {
  screens.check_commission(self)
  @cool()
  screens.check_commission(self)
  @deliver()
  screens.check_commission(self)
}

fn App.hammer_edge(edit self, edge: Side) {
  (back, forward): (Side, Side) = if edge.dx == 0 { (:west, :east) } else { (:north, :south) }
  @shop.move_hand(edge, grid.width)
  @shop.move_hand(back, grid.width)
  for _ in 0..14 {
    @shop.hammer()
    @shop.move_hand(forward, 4)
  }
}

fn App.refine(edit self, edges: [Side]) {
  for edge in edges { @hammer_edge(edge) }
  set_furnace(edit @shop, :warm)
  pass_days(edit @shop, 6)
}

// Hammers the largest grain's rivals in a hot furnace, so that it can absorb their pieces.
fn App.grow_giant(edit self, percent: commissions.Percent) {
  var rng = random.new(1)
  set_furnace(edit @shop, :hot)
  for _ in 0..120 {
    if commissions.Wish.giant(percent).is_reached(@shop.sheet) { return }
    giant = @shop.sheet.areas.keys().max_by(id => @shop.sheet.area(id)) else panic("there's metal")
    if rng.choice(helpers.just_beyond(@shop.sheet, giant)) is some(spot) {
      move_to(edit @shop, spot)
      @shop.hammer()
    }

    pass_days(edit @shop, 2)
  }
}

test "every commission can be delivered from one sheet" {
  set_time_limit(120s)
  var game = App.new(each(1..4))
  game.refine([:south])
  game.cool_and_deliver()
  game.grow_giant(45)
  game.cool_and_deliver()
  game.refine([:north, :south])
  game.cool_and_deliver()
  game.grow_giant(85)
  game.cool_and_deliver()
  game.refine([:east])
  game.cool_and_deliver()
  game.grow_giant(99)
  game.cool_and_deliver()
  expect game.delivered == 6 and game.commission() is none
  expect game.shop.town.chronicle.map(entry => entry.event).filter(event => event is :delivered(_))
    == order_book.map(order => Event.delivered(order.piece))

  game.deliver()
  expect game.delivered == 6
}

test "the screen follows each commission as its edges are refined, one at a time" {
  var game = App.new(1)
  for edge in [Side.north, :east, :south] {
    game.hammer_edge(edge)
    for _ in 0..2 {
      pass_days(edit game.shop, 2)
      for delivered in 0..=6 { screens.check_commission(App { ..game, delivered }) }
    }
  }
}

test "each commission's advice can be followed, as impurities bury the sheet from one side" {
  set_time_limit(120s)
  side = each(Side.all)
  var game = App.new(1), checked_at = 0
  set_reach(edit game.shop, :narrow)
  for spot in grid.spots()
      .sorted_by(spot => -side.dx * grid.column(spot) - side.dy * grid.row(spot)) {
    bury_cell(edit game.shop, spot)
    if game.shop.sheet.impurities < checked_at + 40 { continue }
    checked_at = game.shop.sheet.impurities
    for delivered in 0..6 { screens.check_commission(App { ..game, delivered }) }
    if checked_at > 1150 { break }
  }
}

// Grows a giant, and then hammers, warms and cools the middle column until it has no cell there.
fn with_giant_cut_in_two() -> App {
  var game = App.new(4)
  game.grow_giant(95)
  game.cool()
  giant = game.shop.sheet.areas.keys().max_by(id => game.shop.sheet.area(id))
  for _ in 0..20 {
    bridges =
      spots_where(spot => grid.column(spot) == 26 and game.shop.sheet.grain_at(spot) == giant)
    if bridges.is_empty() { break }
    for spot in bridges {
      move_to(edit game.shop, spot)
      game.shop.hammer()
    }

    set_furnace(edit game.shop, :warm)
    pass_days(edit game.shop, 4)
    game.cool()
  }

  game
}

test "the aviator refuses a giant that has been hammered in two" {
  var game = App { ..with_giant_cut_in_two(), delivered: 3 }
  expect game.shop.sheet.areas.any((_, area) => area >= 1404)
  expect screens.count_largest_piece(game.shop.sheet) < 1404
  game.cool_and_deliver()
  expect game.delivered == 3
}

// A game whose sheet was laid out by hand, and is cold.
pub fn with_cold_sheet(sheet: Sheet, delivered: Size) -> App {
  App { shop: workshop.with_cold_sheet(sheet), delivered, seeds: random.new(1) }
}
