import ./driver { swerve }
import ./ghost { Ghost }

test "the advice follows the cart into its bay" {
  var ghost = Ghost.new(swerve()), messages = List<Text>()
  while not ghost.shift.is_over() {
    ghost.advance()
    messages.push(advice(ghost.shift).0)
  }

  messages.dedup()
  expect messages == [
    "Back cart A into bay A.",
    "Crooked. Pull out and line up.",
    "Lined up. Stop here!",
    "Bump!",
    "Every cart is in.",
  ]
}
