import ./helpers { pass_days, set_furnace, set_reach, spots_where }

type Distance = Int where 0 <= it <= 60
type Action = move(Side, Distance) | jet(Jet) | furnace | reach | hammer | sprinkle | take_back

fn Workshop.perform(edit self, action: Action) {
  match action {
    :move(side, cells) => @move_hand(side, cells)
    :jet(jet) => @toggle_jet(jet)
    :furnace => @turn_furnace()
    :reach => @change_reach()
    :hammer => @hammer()
    :sprinkle => @sprinkle()
    :take_back => @take_back_pinch()
  }
}

// Reads the chronicle from the start, as a historian would, and ends up with the sheet's grains.
fn check_chronicle(shop: Workshop) {
  var birthdays = Map<Int, Int>(), living = Set<Int>(), oldest: Int? = none
  for entry in shop.town.chronicle {
    match entry.event {
      :founded(count) => for id in 0..count {
        birthdays[id] = entry.day
        living.add(id)
      }
      :born(child, parent) => {
        expect not birthdays.has(child) and living.has(parent)
        birthdays[child] = entry.day
        living.add(child)
      }
      :lost(id, age, fate) => {
        expect living.has(id) and birthdays.get(id) == entry.day - age
        living.retain(other => other != id)
        if fate is :absorbed(neighbor) { expect living.has(neighbor) }
      }
      :became_oldest(id, age) => {
        expect living.has(id) and birthdays.get(id) == entry.day - age
        expect birthdays.all((other, day) => not living.has(other) or day >= entry.day - age)
        expect oldest != id and living.keys().min() == id
        oldest = id
      }
      :left_alone(id) => expect living.keys() == [id]
      :delivered(_) | :petition_accepted(_) | :petition_ended(_, _) => {}
    }
  }

  expect living == Set.of(shop.sheet.areas.map((id, _) => Int(id)))
  expect oldest == living.keys().min() and shop.town.oldest() == oldest
}

test "the chronicle is true whatever the player does" (seed: u8, actions: [Action; 12]) {
  var shop = Workshop.new(seed)
  for action in actions {
    shop.perform(action)
    for _ in 0..5 { shop.step() }
  }

  check_chronicle(shop)
}

fn hammer_all_over(edit shop: Workshop) {
  shop.move_hand(:north, grid.height)
  for _ in 0..5 {
    shop.move_hand(:west, grid.width)
    for _ in 0..14 {
      shop.hammer()
      pass_days(edit shop, 1)
      shop.move_hand(:east, 4)
    }

    shop.move_hand(:south, 9)
  }
}

test "the chronicle is true after every founder has been hammered away" {
  var shop = Workshop.new(1)
  set_reach(edit shop, :wide)

  // A founder can outlive a pass, in a scrap of metal that's too small for a birth.
  for _ in 0..3 {
    hammer_all_over(edit shop)
    check_chronicle(shop)
  }

  expect shop.town.oldest() is some(id) and id >= founder_count
}

test "the sheet evolves when it's left alone" {
  var shop = Workshop.new(1)
  pass_days(edit shop, 30)
  expect shop.town.today == 31 and shop.sheet.areas.size < founder_count
}

test "the torch heats and the water cools, only near the hand" {
  var shop = Workshop.new(1)
  shop.toggle_jet(:torch)
  pass_days(edit shop, 1)
  expect shop.temperatures.at(shop.hand) > 1000 and shop.temperatures.at(0) == 400

  shop.toggle_jet(:water)
  pass_days(edit shop, 1)
  expect shop.temperatures.at(shop.hand) < 100 and shop.temperatures.at(0) == 400
}

test "a jet plays on exactly the cells within reach" {
  var shop = Workshop.new(1)
  set_reach(edit shop, each(Reach.all))
  shop.move_hand(:west, each(5, 99))
  shop.toggle_jet(each(:torch, :water))
  shop.step()

  // In one step, only a few degrees are conducted beyond them.
  expect spots_where(spot => (shop.temperatures.at(spot) - 400).abs() > 10) == shop.within_reach()
}

test "the furnace brings the whole sheet to 650°C, or lets it cool to the room's 20°C" {
  (turns, degrees) = each((1, 650), (2, 20))
  var shop = Workshop.new(1)
  for _ in 0..turns { shop.turn_furnace() }
  pass_days(edit shop, 35)
  expect spots_where(spot => shop.temperatures.at(spot) != degrees).is_empty()
}

test "the hand stops at the edge" {
  var shop = Workshop.new(1)
  shop.move_hand(:north, 99)
  shop.move_hand(:east, 99)
  expect shop.hand == grid.width - 1
}

test "a pinch of impurities lands within reach" {
  var shop = Workshop.new(1)
  shop.sprinkle()
  expect shop.sheet.impurities == 4
  expect shop.within_reach().count(spot => shop.sheet.cells[spot] is :impurity) == 4
}

test "the hammer marks a circle, which the sheet's corner cuts off" {
  (presses, whole, in_corner) = each((0, 69, 22), (1, 177, 52), (2, 21, 8), (3, 69, 22))
  var shop = Workshop.new(1)
  for _ in 0..presses { shop.change_reach() }
  shop.hammer()
  expect spots_where(spot => shop.sheet.hammered[spot]).size == whole

  shop.move_hand(:north, 99)
  shop.move_hand(:east, 99)
  shop.hammer()
  expect spots_where(spot => shop.sheet.hammered[spot]).size == whole + in_corner
}

test "nobody is born without the hammer, however hot it gets" {
  var shop = Workshop.new(1)
  set_furnace(edit shop, :hot)
  shop.toggle_jet(:torch)
  shop.sprinkle()
  pass_days(edit shop, 3)
  expect shop.sheet.next_id == 48 and not shop.sheet.hammered.has(true)
}

// A workshop whose sheet was laid out by hand, and is cold.
pub fn with_cold_sheet(sheet: Sheet, first_name: Size = 0) -> Workshop {
  town = Town.new(sheet, first_name)
  Workshop {
    sheet,
    temperatures: Heat.new(heat.room),
    town,
    docket: Docket.new(Tally {}),
    furnace: :off,
    rng: random.new(1),
  }
}

pub fn with_petition(
  take shop: Workshop,
  petition: petitions.Petition,
  steps_run: Size = 0,
  steps_endured: Size = 0,
) -> Workshop {
  shop.docket = docket.opened(petitions.Attempt {
    petition,
    impurities_at_start: shop.sheet.impurities,
    steps_run,
    steps_endured,
  })

  shop.town.record_petition(petition)
  shop
}
