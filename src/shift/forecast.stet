// Where the string is heading, which the marks show.
part of shift

// How far ahead the marks look.
const forecast_centimeters = 700

// Returns the shift as it will be after each tick if the controls stay as they are, as far as a
// bump, a hitching, a delivery or a closing. A lever that's at stop counts as being in reverse.
pub fn Shift.forecast(self) -> List<Shift> {
  claim every later in result { later.train.carts.size == @train.carts.size }

  var future = self, forecast = List<Shift>(), centimeters = 0
  if future.controls.gear is :stop { future.apply(:gear_down) }
  while centimeters < forecast_centimeters
      and future.controls.gear is not :stop
      and not future.is_over() {
    future.advance()
    if future.train.carts.size != @train.carts.size { break }
    forecast.push(future)
    centimeters += future.speed.abs()
  }

  forecast
}
