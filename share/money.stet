// Amounts as people read them.

pub fn dollars(amount: Int) -> Text { "${amount.with_commas()}" }

expect dollars(12500) == "$12,500"
