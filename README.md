# Back Up the Baggage

A terminal game about reversing an airport tractor and its luggage carts.
