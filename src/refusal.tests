import ./samples { dinner_time }

fn message(reason: Refusal) -> Text { "{reason}" }

test message {
  :unknown_function("gala")           => "the plan has no function named gala"
  :unknown_department("spa")          => "the plan has no department named spa"
  :unknown_meal("soup")               => "the menu has no meal named soup"
  :repeated_id("d1")                  => "the function already has a count with the id d1"
  :not_awaiting("d1")                 => "count d1 isn't awaiting consent"
  :part_too_small(200)                => "the part isn't above the guarantee of 200"
  :part_too_large(230)                => "the part is more than the request for 230"
  :already_started                    => "the function had already started"
  :not_issued(3)                      => "revision 3 hadn't been issued"
  :more_choices_than_guests(230, 200) => "there are more meal choices (230) than guests (200)"
  :wrong_cook_for(1, 220, 200)        => "revision 1 says to cook for 220, not 200"
  :out_of_order(dinner_time)          =>
    "the function already has a later count or answer, at 2027-06-12T18:00:00.000Z"
}
