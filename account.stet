// One claimant's standing with a fund that pays in rounds.

pub data Account { claimed: Int, paid: Int } where 0 <= paid <= claimed

pub fn Account.owed(self) -> Int { @claimed - @paid }
