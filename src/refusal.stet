// Why an entry wasn't recorded.
import ./terms { Guests }

pub type Refusal =
  | unknown_function(Text)
  | unknown_department(Text)
  | unknown_meal(Text)
  | more_choices_than_guests(choices: i128, guests: Guests)  // The total may not fit in an Int.
  | repeated_id(Text)
  | not_awaiting(id: Text)
  | part_too_small(guarantee: Guests)
  | part_too_large(requested: Guests)
  | out_of_order(latest: Moment)
  | already_started
  | not_issued(revision: Int)
  // `issued` is the number of meals that the revision says to cook for, and `seen` is the number
  // that the acknowledgment gave.
  | wrong_cook_for(revision: Int, issued: Int, seen: Int)

pub Refusal is Shown {
  fn text(self) -> LogLine {
    match self {
      :unknown_function(name) => "the plan has no function named {name}"
      :unknown_department(name) => "the plan has no department named {name}"
      :unknown_meal(name) => "the menu has no meal named {name}"
      :more_choices_than_guests(choices, guests) =>
        "there are more meal choices ({choices}) than guests ({guests})"
      :repeated_id(id) => "the function already has a count with the id {id}"
      :not_awaiting(id) => "count {id} isn't awaiting consent"
      :part_too_small(guarantee) => "the part isn't above the guarantee of {guarantee}"
      :part_too_large(requested) => "the part is more than the request for {requested}"
      :out_of_order(latest) => "the function already has a later count or answer, at {latest}"
      :already_started => "the function had already started"
      :not_issued(revision) => "revision {revision} hadn't been issued"
      :wrong_cook_for(revision, prepare, seen) =>
        "revision {revision} says to cook for {prepare}, not {seen}"
    }
  }
}
