// A number of coins, as it appears on a button.
pub view Price(coins: Int, is_income: Bool = false) {
  <span class="price">
    <span class="sr-only">" for "</span>
    "{if is_income { "+" } else { "" }}{coins}"
  </span>
}
