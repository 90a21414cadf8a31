// The example council as the clerk typed it, and ways for the command's tests to vary it. It stays
// as text, so that those tests cover reading JSON too.
const example_json: Str = embed "../examples/council.json"

pub data Entries { json: Text }

pub fn example() -> Entries { Entries { json: example_json } }

// The example with these corrections instead of its own.
pub fn corrected_by(changes: [Text]) -> Entries { example().with_only("corrections", changes) }

// Every variation is made here, so that none can miss its text or change more than it means to.
pub fn Entries.replacing(self, text: Str, replacement: Str) -> Entries {
  matches = @json.count(text)
  if matches != 1 {
    panic("{text} has to be in the entries once, and is there {matches} times")
  }

  Entries { json: @json.replace(text, replacement) }
}

// Replaces the items of a list, such as "payments".
pub fn Entries.with_only(self, list: Str, items: [Text]) -> Entries {
  opening = "\"{list}\": ["
  rest = @json.cut_text(opening).1 else panic("the entries have that list")
  old_items = rest.cut(']').0
  if old_items.contains("[") {
    panic("an item has a list of its own, so the end wasn't found")
  }

  @replacing("{opening}{old_items}]", "{opening}{items.join(", ")}]")
}

// Puts these items before those that a list already has.
pub fn Entries.with_more(self, list: Str, items: [Text]) -> Entries {
  opening = "\"{list}\": ["
  @replacing(opening, "{opening}{items.join(", ")},")
}

// These come before Flo Reid's waiver.
pub fn Entries.with_more_waivers(self, waivers: [Text]) -> Entries {
  @with_more("waivers", waivers)
}

pub fn Entries.with_more_payments(self, payments: [Text]) -> Entries {
  @with_more("payments", payments)
}

// Takes out one of the example's payments, other than its first.
pub fn Entries.without_payment(self, member: Str, month: Str, amount: Str) -> Entries {
  @replacing(",\n    {payment(member, month, amount)}", "")
}

// Lists one more member, after the others.
pub fn Entries.with_member(self, name: Str) -> Entries {
  @replacing(`"Flo Reid"]`, "\"Flo Reid\", \"{name}\"]")
}

// Adds the list of amendments that were recorded in time, which the example lacks.
pub fn Entries.with_amendments(self, amendments: [Text]) -> Entries {
  @replacing(`"waivers":`, "\"amendments\": [{amendments.join(", ")}], \"waivers\":")
}

pub fn Entries.with_period(self, from: Str, to: Str) -> Entries {
  @replacing(`"from": "2026-04-01", "to": "2026-06-30"`, "\"from\": \"{from}\", \"to\": \"{to}\"")
}

// The functions below each write one item of a list.

pub fn begin(id: Str, day: Str) -> Text {
  "\{\"change\": \"redate\", \"id\": \"{id}\", \"from\": \"{day}\"}"
}

pub fn end(id: Str, day: Str) -> Text {
  "\{\"change\": \"redate\", \"id\": \"{id}\", \"to\": \"{day}\"}"
}

pub fn reopen(id: Str) -> Text { "\{\"change\": \"redate\", \"id\": \"{id}\", \"to\": null}" }

pub fn cancel(id: Str) -> Text { "\{\"change\": \"cancel\", \"id\": \"{id}\"}" }

pub fn add(id: Str, member: Str, post: Str, from: Str) -> Text {
  """
    \{"change": "add", "id": "{id}", "member": "{member}", "role": \{"post": "{post}"},
      "from": "{from}"}
    """
}

pub fn amend(id: Str, from: Str, fields: Str) -> Text {
  "\{\"change\": \"amend\", \"id\": \"{id}\", \"from\": \"{from}\", {fields}}"
}

// One that was recorded in time.
pub fn amendment(id: Str, from: Str, fields: Str) -> Text {
  "\{\"id\": \"{id}\", \"from\": \"{from}\", {fields}}"
}

pub fn waiver(member: Str, fields: Str, from: Str = "2026-04-01") -> Text {
  "\{\"member\": \"{member}\", \"from\": \"{from}\", {fields}}"
}

pub fn declining(member: Str, id: Str) -> Text { waiver(member, "\"declines\": \"{id}\"") }

pub fn payment(member: Str, month: Str, amount: Str) -> Text {
  "\{\"member\": \"{member}\", \"month\": \"{month}\", \"amount\": {amount}}"
}
