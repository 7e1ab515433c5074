// The lines of text above and below the yard.
import extra/term_ui as ui
import extra/tui { Style }
import ./app { News, Race }
import ./controls { Gear, full_lock, ticks_per_second }
import ./gates { Gate, route }
import ./shift { Shift }
import ./styles { alarm, badge_style, gate_color, good, muted, warning }
import ./times { countdown, gap_text }
import ./train { Cart }
import ./yard

const news_ticks = 2 * ticks_per_second

pub fn departures(race: Race) {
  ui.row(
    () => for gate in route(race.shift.duty) {
      ui.label(" {gate.letter} ", style: badge_style(gate))
      (text, style) = flight_status(race, gate)
      ui.label(" {gate.city} {text}", style: style, width: :fixed(17))
    }
  )
}

fn flight_status(race: Race, gate: Gate) -> (Text, Style) {
  if race.gap(gate) is some(gap) {
    return (gap_text(gap), if gap < 0 { good } else { warning })
  }

  shift = race.shift
  ticks = shift.ticks_left(gate)
  if shift.load_for(gate).delivery_tick is not none { return ("loaded", muted) }
  if ticks <= 0 { return ("CLOSED", alarm) }
  (
    countdown(ticks),
    if shift.is_last_call(gate) { alarm } else { Style { color: gate_color(gate) } },
  )
}

table gear_label(gear: Gear) -> Str {
  :fast_reverse => "REV 2"
  :reverse      => "REV 1"
  :stop         => "STOP "
  :forward      => "FWD 1"
  :fast_forward => "FWD 2"
}

pub fn dashboard(race: Race) {
  shift = race.shift
  var gauge = ""
  for notch in -full_lock..=full_lock {
    gauge.add(if notch == shift.controls.wheel { "●" } else if notch == 0 { "┼" } else { "─" })
  }

  bags = shift.bags()
  (message, style) = match race.pace {
    :waiting => ("Press ↓ to start reversing.", good)
    :paused => ("Paused. Press p to go on.", warning)
    :running => advice(race)
  }

  if shift.duty.start is :waiting { waiting_line(shift.waiting.size) }
  ui.row(gap: 2, () => {
    ui.label(" {gear_label(shift.controls.gear)} L{gauge}R", style: Style { bold: true })
    ui.label(message, style: style, width: :fill)
    ui.label("{bags.aboard} aboard  {bags.spilled} spilled ")
  })
}

// This stays when the last cart is hitched, so that the yard doesn't change size.
fn waiting_line(count: Size) {
  if count == 0 {
    ui.label(" No cart is waiting.", style: muted)
  } else {
    ui.label(" {count.with_noun("cart", "carts")} still waiting. The last hitched goes first.")
  }
}

// Returns the most urgent thing to tell the driver.
fn advice(race: Race) -> (Text, Style) {
  shift = race.shift
  gate = match shift.status() {
    :finished => return ("Every cart is in.", good)
    :missed(missed) => return ("The {missed.city} flight has closed.", alarm)
    :under_way(next) => next
  }

  if race.is_wedged { return ("Wedged! Press r to restart.", alarm) }
  if hitching_advice(shift) is some(message) { return message }
  if race.news is some((tick, news)) and shift.ticks - tick < news_ticks { return headline(news) }
  if shift.train.has_fold(:sharp) { return ("Sharp fold! Bags will spill.", alarm) }
  last = shift.cart_to_deliver()
  match last.map(cart => yard.fit(cart)) else :outside {
    :parked => ("Lined up. Stop here!", good)
    :crooked => ("Crooked. Pull out and line up.", warning)
    :outside if shift.train.has_fold(:tight) => ("Folding. Straighten up.", warning)
    :outside if shift.is_last_call(gate) => ("Last call for {gate.city}!", alarm)
    :outside if last is some(cart) =>
      ("Back cart {cart.gate.letter} into bay {cart.gate.letter}.", Style {})
    :outside => ("Back up to a cart's eye (○).", Style {})
  }
}

// This comes before the news, since a truck may be gone by the time that a bump is old news.
fn hitching_advice(shift: Shift) -> (Text, Style)? {
  if shift.waiting.first_where(cart => shift.train.can_reach(cart)) is some(cart) {
    letter = cart.gate.letter
    obstacle = if shift.speed == 0 { shift.obstacle_to_hitching(cart, shift.traffic) } else { none }
    return match obstacle {
      none => ("Cart {letter} is in reach. Stop here!", good)
      some(:own_string) => ("Your string is in cart {letter}'s way.", warning)
      some(_) => ("Something is in cart {letter}'s way.", warning)
    }
  }

  if shift.waiting.is_empty() { return none }
  is_in_a_bay =
    Gate.all.any(gate => yard.fit(Cart { gate, pose: shift.train.tail() }) is not :outside)
  if is_in_a_bay { ("Hitch the rest first.", warning) } else { none }
}

fn headline(news: News) -> (Text, Style) {
  match news {
    :event(:hitched(gate)) => ("Cart {gate.letter} is hitched.", good)
    :event(:delivered(cart)) => ("Cart {cart.gate.letter} is on the {cart.gate.city} belt!", good)
    :event(:bumped(:wall | :waiting_cart)) => ("Bump!", warning)
    :event(:bumped(:truck)) => ("You hit a truck!", alarm)
    :event(:bumped(:own_string)) => ("Jackknifed! Go the other way.", alarm)
    :pickup(:back_on(gate)) => ("A bag is back on cart {gate.letter}.", good)
    :pickup(:rolling) => ("Stop before picking up a bag.", warning)
    :pickup(:no_bag) => ("No bag to pick up.", warning)
  }
}
