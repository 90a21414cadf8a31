// The reasons why a council's entries can't be worked out.
import time { Date }

pub type Kind = member | post | group | appointment

pub type Problem =
  | unknown(kind: Kind, name: Text)
  | listed_twice(kind: Kind, name: Text)
  | ends_before_it_begins(appointment: Text)
  | own_deputy(post: Text)
  | two_holders(first: Text, second: Text, day: Date)
  | two_groups(first: Text, second: Text, day: Date)

pub Problem is Shown {
  fn text(self) -> Text {
    match self {
      :unknown(kind, name) => "there's no {kind.name} \"{name}\""
      :listed_twice(kind, name) => "the {kind.name} \"{name}\" is listed twice"
      :ends_before_it_begins(id) => "a correction makes \"{id}\" end before it begins"
      :own_deputy(post) => "\"{post}\" is its own deputy"
      :two_holders(first, second, day) => {
        "appointments \"{first}\" and \"{second}\" both fill one post on {day}"
      }
      :two_groups(first, second, day) => {
        "appointments \"{first}\" and \"{second}\" both put one member in a group on {day}"
      }
    }
  }
}
