// Why a call can be refused.

// A case's Int is the first position that's at fault.
pub type Refusal =
  // Any call that takes claims or a supply can give these.
  | negative_claim(Int)
  | negative_supply

  // These come from rounds, waits and catching up.
  | wrong_number_paid
  | negative_paid(Int)
  | overpaid(Int)
  | negative_new_money

  // These come from a division with a small-claims limit.
  | negative_limit
  | small_claims_not_covered
  | less_than_a_small_claim(Int)

Refusal is Shown {
  fn text(self) -> Text {
    match self {
      :negative_claim(at) => "the claim at position {at} is negative"
      :negative_supply => "the supply is negative"
      :wrong_number_paid => "the number of amounts paid isn't the number of claims"
      :negative_paid(at) => "the amount paid at position {at} is negative"
      :overpaid(at) => "the amount paid at position {at} is more than its claim"
      :negative_new_money => "the new money is negative"
      :negative_limit => "the small-claims limit is negative"
      :small_claims_not_covered => "the supply doesn't cover the small claims"
      :less_than_a_small_claim(at) => "the claim at position {at} would get less than a small claim"
    }
  }
}
