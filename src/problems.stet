// The reasons why a council's entries can't be worked out.

pub type Kind = member | post | group | appointment

pub type Problem =
  | unknown(kind: Kind, name: Text)
  | listed_twice(kind: Kind, name: Text)
  | ends_before_it_begins(appointment: Text)

pub Problem is Shown {
  fn text(self) -> Text {
    match self {
      :unknown(kind, name) => "there's no {kind.name} \"{name}\""
      :listed_twice(kind, name) => "the {kind.name} \"{name}\" is listed twice"
      :ends_before_it_begins(id) => "a correction makes \"{id}\" end before it begins"
    }
  }
}
