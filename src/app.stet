// The state of a game. This module neither draws nor reads keys.
import random { Rng }
import ./calendar
import ./commissions { Commission, order_book }
import ./grid { Side }
import ./workshop { Workshop }

// At this pace, a day in the city lasts a second.
pub const tick = 100ms
const steps_per_tick = calendar.steps_per_day / 10

pub table Page | next: Page {
  sheet        | :chronicle
  chronicle    | :census
  census       | :sheet
  help         | :sheet
  petitions    | :sheet
}

// What the player is asked before the city is lost.
pub type Question = melt | quit

// Where the commission stands, as its card tells the player.
pub type Status = no_room(Outlook) | unfinished | too_hot | ready

// What hope there is for a commission that impurities have left no room.
pub type Outlook =
  | taking_back_saves_it  // u, pressed now, would make room
  | too_little_goes_back  // it wouldn't, though the sheet's best case has room
  | spoiled               // not even its best case has room

pub type App {
  pub shop: Workshop,
  pub page: Page = :sheet,
  pub is_paused: Bool = false,
  pub question: Question? = none,
  // The number of commissions that have been accepted.
  pub readonly delivered: Size = 0,
  // Gives each sheet its seed.
  seeds: Rng,
}
  claim every method except [deliver] { @delivered == old @delivered }

pub fn App.new(seed: Int) -> App {
  var seeds = random.new(seed)
  App { shop: Workshop.new(seeds.next()), seeds }
}

// Starts a new city on a fresh sheet. What has been delivered stays delivered, and an open petition
// fails.
pub fn App.melt_down(edit self) {
  claim @shop.docket.open is none and @shop.docket.tally.granted == old @shop.docket.tally.granted
  claim @shop.docket.tally.failed
    == old @shop.docket.tally.failed + Int((old @shop).docket.open is not none)
  claim @shop.pinch is none and @shop.docket.notice is none

  @shop.give_up_petition()
  @shop = Workshop.new(@seeds.next(), @shop.docket.tally)
  @question = none
}

pub fn App.toggle_page(edit self, page: Page) {
  @page = if @page == page { :sheet } else { page }
}

// Time stands still while the sheet is out of sight, so that a forgotten torch can't spoil it.
pub fn App.is_running(self) -> Bool { @page is :sheet and not @is_paused and @question is none }

pub fn App.advance(edit self) {
  for _ in 0..steps_per_tick { @shop.step() }
}

// These are none once every commission has been delivered.
pub fn App.commission(self) -> Commission? { order_book.get(@delivered) }

pub fn App.status(self) -> Status? {
  claim (result == :ready) == @is_ready_to_deliver()
  claim if result is some(:no_room(_)) { not order_book[@delivered].could_be_finished(@shop.sheet) }

  // A pinch changes only the outlook.
  claim (result is some(:no_room(_)))
    == (@commission()?.judge(@shop.sheet, @shop.temperatures) == :no_room)

  // Nobody is told to melt down a city that taking back a pinch could save.
  claim if result == :no_room(:spoiled) {
    not order_book[@delivered].could_be_finished(@shop.best_case_sheet())
  }

  // If the card says to take the pinch back, doing so leaves the commission room. If it says that
  // too little can go back, doing so wouldn't.
  claim if after_taking_back(@shop) returns later {
    if result is some(:no_room(outlook)) and outlook is not :spoiled {
      (outlook is :taking_back_saves_it)
        == (order_book[@delivered].judge(later.sheet, later.temperatures) is not :no_room)
    }
  }

  order = try @commission()
  match order.judge(@shop.sheet, @shop.temperatures) {
    :no_room => :no_room(outlook_for(order, @shop))
    :unfinished => :unfinished
    :too_hot => :too_hot
    :accepted => :ready
  }
}

fn outlook_for(order: Commission, shop: Workshop) -> Outlook {
  if order.judge(shop.best_case_sheet(), shop.temperatures) is :no_room {
    :spoiled
  } else if order.judge(shop.taken_back_sheet(), shop.temperatures) is :no_room {
    :too_little_goes_back
  } else {
    :taking_back_saves_it
  }
}

// What the key u does. Only a claim on `App.status` calls this.
fn after_taking_back(take shop: Workshop) -> Workshop {
  shop.take_back_pinch()
  shop
}

pub fn App.edges_wanted(self) -> List<Side> {
  order = @commission() else return []
  order.wishes.filter_map(wish => if wish is :fine_edge(side, _) { some(side) } else { none })
}

spec fn App.is_ready_to_deliver(self) -> Bool {
  @delivered < order_book.size
    and order_book[@delivered].is_fulfilled(@shop.sheet, @shop.temperatures)
}

pub fn App.deliver(edit self) {
  claim @delivered == old @delivered + Int((old self).is_ready_to_deliver())
  claim identical(@shop.sheet, old @shop.sheet)

  if @commission() is some(order) and @status() == :ready {
    @shop.record_delivery(order.piece)
    @delivered += 1
  }
}
