// The board that a first visit shows. It's made by the same steps as a real one, so it keeps the
// same rules. The ministry, its suppliers and the rates are invented.
import time
import ./bills { Basis, Bill, Kind, Line, Measure }
import ./board { Board, Budget }
import ./invoices { Payment }
import ./money { Currency, ForeignAmount, Rate }
import ./requests { Details, Quote, Stage }

const equipment = 1
const clinics = 2
const office = 3
const transport = 4

// A board, and the day that its story has reached.
type Story { board: Board, today: time.Date, day: time.Date }

pub fn sample_board(today: time.Date) -> Board {
  var story = Story { board: Board("Sample Ministry of Health", "TOP"), today, day: today }
  story.tell() catch _ { panic("the sample breaks a rule") }
  story.board
}

fn Story.tell(edit self) {
  @board.save_budget(equipment, Budget { name: "Medical equipment", allocation: 140_000 })
  @board.save_budget(clinics, Budget { name: "Outer island clinics", allocation: 75_000 })
  @board.save_budget(office, Budget { name: "Office and IT", allocation: 18_000 })
  @board.save_budget(transport, Budget { name: "Boats and vehicles", allocation: 40_000 })
  @days_ago(96)
  @set_rates([("NZD", 1.39), ("AUD", 1.54), ("USD", 2.24), ("FJD", 1.05), ("JPY", 0.0156)])
  @first_voyage()
  @second_voyage()
  @waiting_to_order()
  @days_ago(2)
  @set_rates([("NZD", 1.41), ("AUD", 1.55), ("USD", 2.38), ("JPY", 0.0158)])
}

// These have arrived. One is paid in full, and the other still owes its wharf charges.
fn Story.first_voyage(edit self) {
  fridges = @raise("Solar vaccine fridges", "Cold chain", equipment, [
    quote("Kauri Medical", "NZD", 9800, 1900),
    quote("Coral Sea Health", "AUD", 9600, 2300),
  ])
  couches = @raise("Examination couches", "Furniture", clinics, [
    quote("Southern Clinic Supply", "NZD", 3900, 1500),
    quote("Viti Furnishings", "FJD", 6100, 1600),
  ])
  @days_ago(88)
  @advance([fridges, couches], :ordered)
  @board.take_step(fridges, :pay(Payment { day: @day, part: 9800, amount: 13_655.40 }), @day)
  @board.take_step(couches, :pay(Payment { day: @day, part: 3900, amount: 5446 }), @day)
  @days_ago(61)
  @advance([fridges, couches], :shipped)
  voyage = @bill("Southern Trader 41, Auckland", :freight, "NZD", 3280, :weight, [
    (fridges, 410),
    (couches, 295),
  ])
  @days_ago(44)
  @advance([fridges, couches], :received)
  @board.pay_bill(voyage, Payment { day: @day, part: 3280, amount: 4575.60 }, @day)
  _ = @bill("Wharf storage, 9 days", :charges, "TOP", 185, :equal, [(couches, 1)])
}

// The tanks are light but huge, so their share of a bill by volume is far over the estimate.
fn Story.second_voyage(edit self) {
  tanks = @raise("Rainwater tanks, 5,000 L", "Water supply", clinics, [
    quote("Northland Plastics", "NZD", 7400, 3200),
    quote("Viti Rotomould", "FJD", 11_200, 3900),
  ])
  batteries = @raise("Clinic solar batteries", "Power", clinics, [
    quote("Hauraki Solar", "NZD", 8900, 700),
    quote("Sunline Pacific", "AUD", 8600, 1100),
  ])
  @days_ago(37)
  @advance([tanks, batteries], :ordered)
  @board.take_step(batteries, :pay(Payment { day: @day, part: 8900, amount: 12_402.15 }), @day)
  outboard = @raise("Ambulance boat outboard", "Marine", transport, [
    quote("Setouchi Marine", "JPY", 1_180_000, 215_000),
    quote("Bay Outboards", "NZD", 14_900, 1700),
    quote("Reef Marine", "FJD", 21_500, 1400),
  ])
  @days_ago(20)
  @advance([outboard], :ordered)
  @days_ago(6)
  @advance([tanks, batteries], :shipped)
  _ = @bill("Southern Trader 44, Auckland", :freight, "NZD", 8150, :volume, [
    (tanks, 26.4),
    (batteries, 2.2),
  ])
}

// The dollar is about to rise past the beds' approval, and the two lots of toner look like one.
fn Story.waiting_to_order(edit self) {
  @days_ago(16)
  beds = @raise("Maternity ward beds", "Furniture", equipment, [
    quote("Westcoast Hospital Co.", "USD", 13_400, 7900),
    quote("Kauri Medical", "NZD", 31_500, 6200),
    quote("Coral Sea Health", "AUD", 27_900, 7400),
  ])
  autoclave = @raise("Theatre autoclave", "Sterilizing", equipment, [
    quote("Coral Sea Health", "AUD", 11_800, 1650),
    quote("Kauri Medical", "NZD", 14_200, 1300),
    quote("Westcoast Hospital Co.", "USD", 7450, 2600),
  ])
  toner = @raise("Toner for head office", "Printer supplies", office, [
    quote("Suva Office Mart", "FJD", 2450, 380),
  ])
  @days_ago(11)
  @advance([beds, autoclave, toner], :approved)
  @days_ago(4)
  _ = @raise("Toner for the hospital", "Printer supplies", office, [
    quote("Suva Office Mart", "FJD", 2180, 380),
  ])
  roofing = @raise("Clinic roofing iron", "Building", clinics, [
    quote("Northland Steel", "NZD", 2900, 2950),
  ])
  @board.take_step(roofing, :sign("Head of Division"), @day)
}

fn quote(supplier: Str, currency: Currency, price: ForeignAmount, freight: ForeignAmount) -> Quote {
  Quote { supplier, currency, price, freight }
}

fn Story.days_ago(edit self, days: Int) { @day = @today.plus_days(-days) else @today }

fn Story.set_rates(edit self, rates: [(Currency, Rate)]) {
  @board.set_rates(Map.of(rates, it => it), @day)
}

// The first quote is the chosen one.
fn Story.raise(edit self, title: Str, category: Str, budget: Int, quotes: [Quote]) -> Int {
  id = @board.add_request(Details { title, category, budget, raised: @day }, quotes[0])
  for other in quotes[1..] { @board.take_step(id, :add_quote(other), @day) }
  id
}

fn Story.advance(edit self, ids: [Int], stage: Stage) {
  for id in ids {
    if @board.requests[id].stage == :quoted {
      route = @board.policy.route(@board.cost_of(@board.requests[id]))
      for signer in route.signers { @board.take_step(id, :sign(signer), @day) }
      @board.take_step(id, :move(:approved), @day)
    }

    @board.take_step(id, :move(stage), @day)
  }
}

fn Story.bill(
  edit self,
  name: Str,
  kind: Kind,
  currency: Currency,
  amount: ForeignAmount,
  basis: Basis,
  measures: [(Int, Measure)],
) -> Int {
  id = @board.unused_bill_id()
  lines = measures.map(((request, measure)) => Line { request, measure })
  @board.save_bill(id, Bill { name, day: @day, kind, currency, amount, basis, lines }, @day)
  id
}
