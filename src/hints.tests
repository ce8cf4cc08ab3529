// These play each petition on twenty fresh sheets, to show that it takes some work, and that its
// hint is good advice.
import random { Rng }
import ./app { App }
import ./grid { Spot }
import ./helpers { move_to, pass_days, set_furnace, set_reach, spots_where }
import ./petitions { Attempt, Kind }
import ./sheet { GrainId, Sheet }
import ./workshop { Workshop }

fn middle_of(sheet: Sheet, id: GrainId) -> Spot {
  own = spots_where(spot => sheet.grain_at(spot) == id)
  own.min_by(spot => own.sum(other => grid.distance_squared(spot, other))) else panic("it lives")
}

// `day` counts from 0.
fn follow_hint(edit shop: Workshop, attempt: Attempt, day: Size, edit rng: Rng) {
  citizens = attempt.petition.citizens
  match attempt.petition.kind {
    :shelter => {
      if day == 0 {
        set_reach(edit shop, :wide)
        shop.toggle_jet(:water)
      }

      if day % 2 == 0 {
        move_to(edit shop, middle_of(shop.sheet, citizens[day / 2 % 3]))
      }
    }
    :wall => if day == 0 {
      move_to(edit shop, middle_of(shop.sheet, citizens[0]))
      for _ in 0..6 { shop.sprinkle() }
    }
    :ambition => if rng.choice(helpers.just_beyond(shop.sheet, citizens[0])) is some(spot) {
      move_to(edit shop, spot)
      shop.hammer()
    }
  }
}

fn wins_of_twenty(kind: Kind, follows_hint: Bool) -> Int {
  var wins = 0
  for seed in 1..=20 {
    var shop = App.new(seed).shop, rng = random.new(1), day = 0
    shop.accept_petition(kind)
    set_furnace(edit shop, :hot)
    while shop.docket.open is some(attempt) {
      if follows_hint { follow_hint(edit shop, attempt, day, edit rng) }
      pass_days(edit shop, 1)
      day += 1
    }

    expect day <= 60 and shop.docket.tally.granted + shop.docket.tally.failed == 1
    wins += shop.docket.tally.granted
  }

  wins
}

test "the hot furnace alone wins each kind on a minority of sheets" {
  set_time_limit(300s)
  expect wins_of_twenty(each(Kind.all), follows_hint: false) < 10
}

test "a player who keeps it hot and follows the hint wins each kind on a majority" {
  set_time_limit(300s)
  expect wins_of_twenty(each(Kind.all), follows_hint: true) > 10
}
