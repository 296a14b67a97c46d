// Draws a cost as a square of credits, in a box that has `room` for that many along each side.
pub view CreditSquare(side: Int, room: Int) {
  <svg class="credit-square" viewBox="0 0 {room * 10} {room * 10}" aria-hidden="true">
    for row in 0..side {
      for column in 0..side {
        <rect x={column * 10 + 1} y={(room - row - 1) * 10 + 1} width="8" height="8" rx="1.5"/>
      }
    }
  </svg>
}
