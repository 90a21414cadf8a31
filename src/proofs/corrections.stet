// Facts about the versions of a record.
part of corrections

pub proof fn members_stay_listed(council: Council, count: Int) {
  require every each in council.appointments { council.members.has(each.member) }
  require every correction in council.corrections {
    if correction is :add(added) { council.members.has(added.member) }
  }

  claim every each in record_after(council, count) { council.members.has(each.member) }
  decreases max(count, 0)

  if count > 0 { members_stay_listed(council, count - 1) }
}
