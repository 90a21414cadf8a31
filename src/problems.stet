// The reasons why a council's entries can't be worked out.
import time { Date, YearMonth }

pub type Kind = member | post | group | appointment | amendment

pub type Problem =
  | unknown(kind: Kind, name: Text)
  | listed_twice(kind: Kind, name: Text)
  | spelled_two_ways(first: Text, second: Text)  // an id
  | ends_before_it_begins(appointment: Text)
  | own_deputy(post: Text)
  | serves_both(id: Text)  // an appointment and an amendment
  | amendment_given_end(amendment: Text)
  | left_out_of_order(amendment: Text, post: Text)
  | raised_too_far(amendment: Text, post: Text)
  | waived_twice(member: Text, from: Date)
  | declines_too_many(member: Text, day: Date)
  | two_holders(first: Text, second: Text, day: Date)
  | two_groups(first: Text, second: Text, day: Date)
  | part_month(from: Date, to: Date)  // the whole months that cover the period
  | paid_outside_period(member: Text, month: YearMonth)
  | recovered_more_than_paid(member: Text, month: YearMonth)
  | paid_too_much(member: Text, month: YearMonth)

pub Problem is Shown {
  fn text(self) -> Text {
    match self {
      :unknown(kind, name) => "there's no {kind.name} \"{name}\""
      :listed_twice(kind, name) => "the {kind.name} \"{name}\" is listed twice"
      :spelled_two_ways(first, second) => {
        "the ids \"{first}\" and \"{second}\" differ only in case or outer spaces"
      }
      :ends_before_it_begins(id) => "a correction makes \"{id}\" end before it begins"
      :own_deputy(post) => "\"{post}\" is its own deputy"
      :serves_both(id) => "the id \"{id}\" is used for both an appointment and an amendment"
      :amendment_given_end(id) => "a correction gives the amendment \"{id}\" a \"to\""
      :left_out_of_order(id, post) => "the order in \"{id}\" leaves out \"{post}\""
      :raised_too_far(id, post) => "\"{id}\" takes the allowance of \"{post}\" over 100 billion"
      :waived_twice(member, from) => {
        "a yearly waiver by \"{member}\" from {from} is listed twice, so if both are meant, enter their sum"
      }
      :declines_too_many(member, day) => "\"{member}\" declines more than ten amendments on {day}"
      :two_holders(first, second, day) => {
        "appointments \"{first}\" and \"{second}\" both fill one post on {day}"
      }
      :two_groups(first, second, day) => {
        "appointments \"{first}\" and \"{second}\" both put one member in a group on {day}"
      }
      :part_month(from, to) => {
        "a statement needs whole months, so make the period run from {from} to {to}"
      }
      :paid_outside_period(member, month) => {
        "a payment to \"{member}\" is for {month}, which is outside the period"
      }
      :recovered_more_than_paid(member, month) => {
        "more was recovered from \"{member}\" for {month} than was paid"
      }
      :paid_too_much(member, month) => {
        "the payments to \"{member}\" for {month} come to over 100 billion"
      }
    }
  }
}
