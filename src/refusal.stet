// Why an entry wasn't recorded.

pub type Refusal = unknown_meal(Text) | more_choices_than_guests
