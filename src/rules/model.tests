// A slow, plain model of an itinerary, and the histories to try it on. It works a day at a time,
// and calls none of the rules' functions. It only uses their records, to say what it expects.
import ./amendments { AskedAmendment }
import ./bookings { Booking, Replaced, SavedAmendment, SavedRelease }
import ./changes { AskedRelease, Change }
import ./coverage { BookingNights, LineNights, Night }
import ./dues { Installment }
import ./effects { Effects, PartlyLost, ShownAmendment, ShownRelease }
import ./exposure { DayExposure }
import ./names { Name }
import ./payments { Payment }
import ./refusal_reasons { Refusal }
import ./renames { Rename, Renamed }
import ./samples { named }
import ./settlement { Settlement }
import ./stays { Lines, Stay }
import ./terms { Charge, Confirmation, Deposit, Terms }
import ./units { Day }

// The model counts days from the sale, which is on the day that a scene begins.
const sold_on = Day.read("2027-03-01") else panic("not a date")
const horizon = 40

pub fn date(day: Int) -> Day { Day(Int(sold_on) + day) }

// ## Histories

// Values are few, so that dates and amounts often tie.
pub type Few = Int where 0 <= it <= 3
pub type Soon = Int where 0 <= it <= 14
pub type Service = villa | boat

// Three of the four ways to type a supplier name the same one, so that spans often meet.
fn supplier_name(typed: Few) -> Name {
  named(["Coral Isle", "CORAL ISLE", " coral isle", "Corral Isle"][typed])
}

fn is_mistyped(typed: Few) -> Bool { typed == 3 }

// One service of one supplier, however it's typed.
data Product { is_mistyped: Bool, service: Service }

// It leaves out `skipped` nights at its start, but never its last.
pub data Span {
  service: Service,
  offset: Few,
  extra_nights: Few = 0,
  extra_guests: Few = 0,
  skipped: Few = 0,
  supplier: Few = 0,
}

fn Span.product(self) -> Product {
  Product { is_mistyped: is_mistyped(@supplier), service: @service }
}

fn Span.base(self) -> Int { 12 + @offset * 2 }
fn Span.first(self) -> Int { @base() + min(@skipped, @extra_nights) }
fn Span.end(self) -> Int { @base() + 1 + @extra_nights }
fn Span.nights(self) -> List<Int> { List.filled_by(@end() - @first(), at => @first() + at) }
fn Span.places(self) -> Int { @nights().sum(night => @guests_on(@product(), night)) }

// The same service, from the first of these nights to the last.
fn Span.over(self, first: Int, last: Int, guests: Int) -> Span {
  Span { ..self, extra_nights: last - @base(), extra_guests: guests - 1, skipped: first - @base() }
}

fn Span.guests_on(self, product: Product, night: Int) -> Int {
  if @product() == product and @first() <= night < @end() { 1 + @extra_guests } else { 0 }
}

fn Span.meets(self, other: Span) -> Bool {
  not @nights_with(night => other.guests_on(@product(), night)).is_empty()
}

fn Span.nights_with(self, guests: fn(Int) -> Int) -> List<Night> {
  List
    .filled_by(@end() - @first(), at => {
      Night { night: date(@first() + at), guests: guests(@first() + at) }
    })
    .filter(each => each.guests > 0)
}

fn Span.stay(self) -> Stay {
  Stay {
    supplier: supplier_name(@supplier),
    service: named(@service.name),
    starts_on: date(@first()),
    ends_on: date(@end()),
    guests: 1 + @extra_guests,
  }
}

pub type Plan = List<Span> where 1 <= it.size <= 3

// A span that would overlap an earlier one is left out.
fn lines_of(plan: Plan) -> List<Span> {
  var lines = List<Span>()
  for span in plan {
    if not lines.any(line => line.meets(span)) { lines.push(span) }
  }

  lines
}

pub data Reference { number: Soon, is_capital: Bool = false }

fn Reference.name(self) -> Name {
  named(if @is_capital { "R{@number}" } else { "r{@number}" })
}

// It costs 100, with one deposit, and a charge that goes to 60 two days after it begins.
pub data Offer {
  reference: Reference,
  span: Span,
  deposit_day: Soon,
  deposit: Few,
  charge_day: Soon,
  charge: Few,
}

pub fn Offer.confirmation(self) -> Confirmation {
  terms = Terms {
    cost: 100,
    deposits: [Deposit { due_on: date(@deposit_day), amount: @deposit * 25 }],
    charges: [
      Charge { from: date(@charge_day + 2), amount: 60 },
      Charge { from: date(@charge_day), amount: @charge * 20 },
    ],
  }

  Confirmation { reference: @reference.name(), stay: @span.stay(), terms }
}

pub data Transfer { reference: Reference, size: Soon }

// From 250 that comes in, to 170 that goes back.
fn Transfer.amount(self) -> Int { 250 - @size * 30 }

pub fn Transfer.payment(self) -> Payment {
  Payment { reference: @reference.name(), amount: @amount() }
}

pub data Dropped { index: Few, agreed: Few? = none }

fn Dropped.charge(self) -> Int? { @agreed.map(agreed => agreed * 10) }

// What a supplier has agreed to. It has the booking's names, whatever its span says.
pub data Deal { span: Span, cost: Few, charge_day: Soon }

fn Deal.terms(self) -> Terms {
  Terms { cost: 41 + @cost * 50, charges: [Charge { from: date(@charge_day), amount: 37 }] }
}

// A cut either names any nights, or takes some nights and guests off those that the booking has.
pub type Asked = deal(Deal) | cut(Span) | trim(first: Bool, last: Bool, guest: Bool)
pub data Altered { index: Few, asked: Asked, agreed: Few? = none }
pub type Alterations = List<Altered> where it.size <= 2

fn Altered.span(self, was: Span) -> Span {
  match @asked {
    :deal(deal) => Span { ..deal.span, supplier: was.supplier, service: was.service }
    :cut(span) => Span { ..span, supplier: was.supplier, service: was.service }
    :trim(first, last, guest) => {
      var nights = was.nights()
      if first and nights.size > 1 { _ = nights.remove(0) }
      if last and nights.size > 1 { _ = nights.pop() }
      was.over(
        nights[0],
        nights[nights.size - 1],
        if guest { max(was.extra_guests, 1) } else { 1 + was.extra_guests },
      )
    }
  }
}

pub data Proposal {
  plan: Plan? = none,
  price: Few? = none,
  fee: Few? = none,
  dropped: Dropped? = none,
  altered: Alterations = [],
}

// Naming a booking twice is refused as it's read, so the second is left out.
fn Proposal.alterations(self) -> List<Altered> {
  var listed: List<Altered> = copy @altered
  listed.dedup_by(each => each.index)
  listed
}

fn Proposal.new_price(self) -> Int? { @price.map(price => 700 - price * 150) }
fn Proposal.new_fee(self) -> Int? { @fee.map(fee => fee * 50) }

pub fn Proposal.change(self, model: Model) -> Change {
  var change = Change {}
  if @plan is some(plan) { change.lines = lines_of(plan).map(line => line.stay()) }
  if @new_price() is some(price) { change.price = price }
  if @new_fee() is some(fee) { change.fee = fee }
  if @dropped is some(dropped) {
    change.release = [
      AskedRelease {
        booking: dropped.index + 1,
        charge: dropped.charge().map(charge => units.Amount(charge)),
      },
    ]
  }

  change.amend = @alterations().map(each => {
    stay = each.span(model.held.get(each.index)?.span else model.spans[0]).stay()
    AskedAmendment {
      booking: each.index + 1,
      starts_on: stay.starts_on,
      ends_on: stay.ends_on,
      guests: stay.guests,
      terms: if each.asked is :deal(deal) { deal.terms() } else { none },
      charge: each.agreed.map(agreed => units.Amount(agreed * 10)),
    }
  })

  change
}

// Without a service it's for all of the supplier's.
pub data Correction {
  supplier: Few,
  service: Service? = none,
  new_supplier: Few? = none,
  new_service: Service? = none,
} where if new_service is none { new_supplier is not none } else { service is not none }

pub fn Correction.rename(self) -> Rename {
  Rename {
    supplier: supplier_name(@supplier),
    service: @service.map(service => named(service.name.upper_ascii())),
    new_supplier: @new_supplier.map(typed => supplier_name(typed)),
    new_service: @new_service.map(service => named(service.name)),
  }
}

// It's none if the correction doesn't apply to the span.
fn Correction.of(self, span: Span) -> Span? {
  if is_mistyped(span.supplier) != is_mistyped(@supplier) { return none }
  if @service is some(service) and span.service != service { return none }
  Span {
    ..span,
    supplier: @new_supplier else span.supplier,
    service: @new_service else span.service,
  }
}

pub type Pause = Int where 0 <= it <= 5
pub type Step = confirm(Offer) | pay(Transfer) | change(Proposal) | rename(Correction) | wait(Pause)

// The couple cancels after `steps`, unless the trip is over by then.
pub data History { extra_notice: Few, plan: Plan, steps: List<Step>, afterward: List<Step> }
  where steps.size <= 24 and afterward.size <= 5

// ## The model

data Kept { on: Int, charge: Int }

data Held {
  reference: Reference,
  span: Span,
  terms: Terms,
  past: List<SavedAmendment> = [],
  kept: Kept? = none,
  // Each that a rename or an amendment has replaced.
  products: List<Product> = [],
  deals: List<(List<Int>, Int, Terms)> = [],
}

// What its terms say that canceling would lose, besides what's lost already.
fn Held.penalty(self, day: Int) -> Int {
  if day >= @span.first() { return @terms.cost }
  @terms.charges.filter(each => each.from <= date(day)).max_by(each => each.from)?.amount else 0
}

fn Held.lost(self) -> Int { @past.sum(each => each.charge) + (@kept?.charge else 0) }

fn Held.charge(self, day: Int) -> Int {
  @lost() + if @kept is none { @penalty(day) } else { 0 }
}

fn Held.exposure(self, day: Int) -> Int {
  deposits = @terms.deposits.filter(each => @kept is none and each.due_on <= date(day))
  max(@charge(day), @lost() + deposits.sum(each => each.amount))
}

fn Held.fills(self, lines: [Span]) -> Bool { lines.any(line => line.meets(@span)) }

fn Held.amended(self, span: Span, terms: Terms, charge: Int, today: Int) -> Held {
  was = Replaced { stay: @span.stay(), terms: @terms }
  past = @past + [SavedAmendment { on: date(today), charge, was }]
  Held { ..self, span, terms, past, deals: @deals + [@deal()] }
}

// Its nights, guests and terms. The model never lists the same charges in another order.
fn Held.deal(self) -> (List<Int>, Int, Terms) { (@span.nights(), 1 + @span.extra_guests, @terms) }

fn Held.is_copy_of(self, earlier: Held) -> Bool {
  @reference.number == earlier.reference.number
    and (earlier.products + [earlier.span.product()]).has(@span.product())
    and (earlier.deals + [earlier.deal()]).has(@deal())
}

fn Held.share(self, span: Span, amount: Int) -> Int { amount * span.places() / @span.places() }

// It's none if the cut isn't allowed.
fn Held.cut(self, span: Span, agreed: Int?, today: Int) -> Held? {
  gained = List.filled_by(
    horizon,
    night => span.guests_on(span.product(), night) - @span.guests_on(span.product(), night),
  )
  if gained.any(guests => guests > 0) or gained.sum() == 0 { return none }
  if today >= @span.first() and span.first() != @span.first() { return none }

  most = @penalty(today) - @share(span, @penalty(today))
  if (agreed else 0) > most { return none }

  terms = Terms {
    cost: @share(span, @terms.cost),
    deposits: @terms.deposits.map(each => Deposit { ..each, amount: @share(span, each.amount) }),
    charges: @terms.charges.map(each => Charge { ..each, amount: @share(span, each.amount) }),
  }

  @amended(span, terms, agreed else most, today)
}

pub type Model {
  pub readonly notice: Int,
  pub readonly price: Int = 600,
  pub readonly fee: Int = 50,
  pub readonly today: Int = 0,
  pub readonly canceled_on: Int? = none,
  // What fell due, paid or not, on each day before the schedule was last set.
  past: List<Int> = [],
  spans: List<Span>,
  held: List<Held> = [],
  transfers: List<Transfer> = [],
}

pub fn Model.new(history: History) -> Model {
  Model { notice: 1 + history.extra_notice, spans: lines_of(history.plan) }
}

pub fn refusal_of(request: fn() fails Refusal) -> Refusal? {
  request() catch refusal { return refusal }
  none
}

// Each of these returns the model after a request, or fails as the request should.

pub fn Model.confirmed(self, offer: Offer) -> Model {
  if @canceled_on is not none { fail Refusal.canceled }
  if @live().any(
    earlier => earlier.reference.number == offer.reference.number and earlier.span.meets(offer.span)
  ) {
    fail Refusal.repeated_confirmation
  }

  added = Held { reference: offer.reference, span: offer.span, terms: offer.confirmation().terms }
  if @held.any(earlier => added.is_copy_of(earlier)) { fail Refusal.repeated_confirmation }

  after = Model { ..self, held: @held + [added] }
  if after.uncommitted() < 0 { fail Refusal.over_price }
  after.rescheduled(self)
}

pub fn Model.paid(self, transfer: Transfer) -> Model {
  if @transfers.any(earlier => earlier.reference.number == transfer.reference.number) {
    fail Refusal.repeated_payment
  }

  after = Model { ..self, transfers: @transfers + [transfer] }
  came_in = after.transfers.filter(each => each.amount() > 0).sum(each => each.amount())
  if after.received() < if @canceled_on is none { 0 } else { -came_in } {
    fail Refusal.balance_out_of_range
  }

  after
}

pub fn Model.changed(self, proposal: Proposal) -> Model {
  if @canceled_on is not none { fail Refusal.canceled }

  var after = Model {
    ..self,
    price: proposal.new_price() else @price,
    fee: proposal.new_fee() else @fee,
    spans: if proposal.plan is some(plan) { lines_of(plan) } else { @spans },
  }

  if proposal.dropped is some(dropped) {
    held = @held.get(dropped.index) else fail Refusal.bad_release
    charge = dropped.charge() else held.penalty(@today)
    if held.kept is not none or charge > held.penalty(@today) { fail Refusal.bad_release }
    after.held[dropped.index].kept = Kept { on: @today, charge }
  }

  for each in proposal.alterations() {
    held = after.held.get(each.index) else fail Refusal.bad_amendment
    if held.kept is not none { fail Refusal.bad_amendment }

    (span, agreed) = (each.span(held.span), each.agreed.map(tens => tens * 10))
    after.held[each.index] = if each.asked is :deal(deal) {
      is_resent = span.stay() == held.span.stay() and deal.terms() == held.terms
      if is_resent and (agreed else 0) > 0 { fail Refusal.bad_amendment }
      held.amended(span, deal.terms(), agreed else 0, @today)
    } else {
      held.cut(span, agreed, @today) else fail Refusal.bad_amendment
    }
  }

  for at in 0..@held.size {
    edit held = after.held[at]
    if held == @held[at]
        and held.kept is none
        and held.fills(@spans)
        and not held.fills(after.spans) {
      held.kept = Kept { on: @today, charge: held.penalty(@today) }
    }
  }

  if after.counts_twice() { fail Refusal.repeated_confirmation }
  if after.uncommitted() < 0 { fail Refusal.over_price }
  after.rescheduled(self)
}

fn Model.counts_twice(self) -> Bool {
  @live().any(
    one => @live().count(
      other => other.reference.number == one.reference.number and other.span.meets(one.span)
    ) > 1
  )
}

// This one changes the model, and returns the reply.
pub fn Model.rename(edit self, correction: Correction) -> Renamed {
  if @canceled_on is not none { fail Refusal.canceled }

  var after = copy self, reply = Renamed { lines: 0, bookings: [] }
  for at, span in @spans {
    after.spans[at] = correction.of(span) else continue
    reply.lines += 1
  }

  for at, held in @held {
    if held.kept is not none { continue }
    after.held[at].span = correction.of(held.span) else continue
    after.held[at].products.push(held.span.product())
    reply.bookings.push(at + 1)
  }

  if reply == Renamed { lines: 0, bookings: [] } { fail Refusal.no_such_name }
  if lines_of(after.spans) != after.spans { fail Refusal.overlapping_lines }
  if after.counts_twice() { fail Refusal.repeated_confirmation }

  self = after
  reply
}

// All that fell due before today stays. If that's more than is now needed, the latest goes first.
fn Model.rescheduled(self, before: Model) -> Model {
  var past = before.due_each_day(@today)
  for day in reverse 0..@today {
    past[day] -= (past.sum() - @needed(@today)).clamp(0, past[day])
  }

  Model { ..self, past }
}

pub fn Model.canceled(self, day: Int) -> Model {
  if @canceled_on is not none { fail Refusal.canceled }
  if @spans.all(line => line.end() <= day) { fail Refusal.trip_over }

  held = @held.map(each => Held {
    ..each,
    kept: each.kept else Kept { on: day, charge: each.penalty(day) },
  })

  Model { ..self, held, canceled_on: day }
}

pub fn Model.waited(self, days: Int) -> Model { Model { ..self, today: @today + days } }

// ## What it shows

fn Model.live(self) -> List<Held> { @held.filter(each => each.kept is none) }

pub fn Model.lines(self) -> Lines { @spans.map(line => line.stay()) }
pub fn Model.payments(self) -> List<Payment> { @transfers.map(each => each.payment()) }
pub fn Model.received(self) -> Int { @transfers.sum(each => each.amount()) }
pub fn Model.lost(self) -> Int { @held.sum(each => each.lost()) }

pub fn Model.uncommitted(self) -> Int {
  @price - @fee - @lost() - @live().sum(each => each.terms.cost)
}

pub fn Model.charges(self, day: Int) -> List<Int> { @held.map(each => each.charge(day)) }

pub fn Model.bookings(self) -> List<Booking> {
  List.filled_by(@held.size, at => Booking {
    number: at + 1,
    confirmation: Confirmation {
      reference: @held[at].reference.name(),
      stay: @held[at].span.stay(),
      terms: @held[at].terms,
    },
    amendments: @held[at].past,
    release: @held[at].kept.map(kept => SavedRelease { on: date(kept.on), charge: kept.charge }),
  })
}

// It's negative if too many guests are confirmed.
fn Model.shortage(self, product: Product, night: Int) -> Int {
  @spans.sum(line => line.guests_on(product, night))
    - @live().sum(each => each.span.guests_on(product, night))
}

fn Model.missing(self, product: Product, night: Int) -> Int { max(@shortage(product, night), 0) }

fn Model.spare(self, span: Span, night: Int) -> Int {
  min(max(-@shortage(span.product(), night), 0), span.guests_on(span.product(), night))
}

fn Model.lines_short_of(self, guests: fn(Product, Int) -> Int) -> List<LineNights> {
  @spans
    .map(line => LineNights {
      line: line.stay(),
      nights: line.nights_with(night => guests(line.product(), night)),
    })
    .filter(each => not each.nights.is_empty())
}

pub fn Model.unconfirmed(self) -> List<LineNights> {
  @lines_short_of((product, night) => @missing(product, night))
}

pub fn Model.surplus(self) -> List<BookingNights> {
  var listed = List<BookingNights>()
  for at, held in @held {
    nights = held.span.nights_with(night => @spare(held.span, night))
    if held.kept is none and not nights.is_empty() {
      listed.push(BookingNights { booking: at + 1, nights })
    }
  }

  listed
}

pub fn Model.exposure(self, day: Int) -> DayExposure {
  exposure = @held.sum(each => each.exposure(day))
  DayExposure {
    day: date(day),
    charges: @charges(day).sum(),
    exposure,
    uncovered: max(exposure - @received(), 0),
  }
}

pub fn Model.last_day(self) -> Int {
  (@spans + @live().map(each => each.span)).map(span => span.end()).max()
    else panic("there's a line")
}

fn Model.needed(self, day: Int) -> Int {
  ahead = day + @notice
  if @spans.any(line => line.first() <= ahead) { return @price }
  @fee + @held.sum(each => each.exposure(ahead))
}

// What falls due, paid or not, on each day before `end`.
fn Model.due_each_day(self, end: Int) -> List<Int> {
  var due = copy @past
  for day in @past.size..end { due.push(max(@needed(day) - due.sum(), 0)) }

  due
}

pub fn Model.installments(self) -> List<Installment> {
  var planned = List<Installment>(), unspent = @received()
  for day, amount in @due_each_day(@today + horizon) {
    if amount > unspent {
      planned.push(Installment { due_on: date(day), amount: amount - unspent })
    }

    unspent = max(unspent - amount, 0)
  }

  planned
}

pub fn Model.settlement(self, day: Int) -> Settlement {
  (received, charges) = (@received(), @charges(day).sum())
  if received < 0 {
    return Settlement {
      received,
      supplier_charges: 0,
      fee: 0,
      refund: received,
      unpaid_charges: charges,
      unpaid_fee: @fee,
    }
  }

  refund = max(received - charges - @fee, 0)
  unpaid_charges = max(charges - received, 0)
  unpaid_fee = max(charges + @fee - received, 0) - unpaid_charges
  Settlement {
    received,
    supplier_charges: charges - unpaid_charges,
    fee: @fee - unpaid_fee,
    refund,
    unpaid_charges,
    unpaid_fee,
  }
}

// A night's places are numbered from 1, and both guests and confirmations take the lowest. No
// history has more guests on a night than this lists.
const places = [1, 2, 3, 4]

fn Model.wants(self, product: Product, night: Int, place: Int) -> Bool {
  place <= @spans.sum(line => line.guests_on(product, night))
}

fn Model.holds(self, product: Product, night: Int, place: Int) -> Bool {
  place <= @live().sum(each => each.span.guests_on(product, night))
}

// The places that were wanted, and that `after` still holds for nobody.
fn Model.wasted(self, after: Model, product: Product, night: Int) -> Int {
  places.count(
    place => @wants(product, night, place)
      and not after.wants(product, night, place)
      and after.holds(product, night, place)
  )
}

fn Model.lacks(self, product: Product, night: Int, place: Int) -> Bool {
  @wants(product, night, place) and not @holds(product, night, place)
}

fn Model.newly_lacking(self, after: Model, product: Product, night: Int) -> Int {
  places.count(place => after.lacks(product, night, place) and not @lacks(product, night, place))
}

// The booking as it would be after the cut that a preview offers.
fn Model.offered(self, held: Held) -> Held? {
  span = held.span
  wanted = span.nights().filter(night => @wants(span.product(), night, 1))
  last = try wanted.last()
  guests = places.count(
    place => place <= 1 + span.extra_guests
      and wanted.any(night => @wants(span.product(), night, place))
  )
  first = if @today >= span.first() { span.first() } else { wanted[0] }
  held.cut(span.over(first, last, guests), none, @today)
}

// The preview of the change that leads to `after`.
pub fn Model.effects(self, after: Model) -> Effects {
  var released = List<ShownRelease>()
  var amended = List<ShownAmendment>()
  var partly_lost = List<PartlyLost>()
  for at, held in after.held {
    (booking, span, charge) = (at + 1, held.span, held.penalty(@today))
    nights = span.nights_with(
      night => min(@wasted(after, span.product(), night), span.guests_on(span.product(), night))
    )
    loss = held.lost() - @held[at].lost()
    if held.past != @held[at].past {
      amended.push(ShownAmendment { booking, stay: span.stay(), terms: held.terms, charge: loss })
    }

    if held.kept != @held[at].kept {
      released.push(ShownRelease { booking, stay: span.stay(), charge: loss })
    } else if held.kept is none and not nights.is_empty() {
      var entry = PartlyLost { booking, nights, cost: held.terms.cost, charge_if_released: charge }
      if after.offered(held) is some(cut) {
        Stay { starts_on, ends_on, guests, .. } = cut.span.stay()
        entry.cut = AskedAmendment { booking, starts_on, ends_on, guests }
        entry.charge_if_cut = units.Amount(cut.lost() - held.lost())
        entry.cost_if_cut = cut.terms.cost
      }

      partly_lost.push(entry)
    }
  }

  Effects {
    loss: released.sum(each => each.charge) + amended.sum(each => each.charge),
    released,
    amended,
    partly_lost,
    to_reconfirm: after.lines_short_of((product, night) => @newly_lacking(after, product, night)),
    uncommitted: after.uncommitted(),
    installments: after.installments(),
    surplus: after.surplus(),
  }
}
