// Why an entry wasn't recorded.

pub type Refusal =
  | unknown_function(Text)
  | unknown_department(Text)
  | unknown_meal(Text)
  | more_choices_than_guests
  | repeated_id(Text)
  | not_awaiting(id: Text)
  | out_of_order(latest: Moment)
  | already_started
  | not_issued(revision: Int)
