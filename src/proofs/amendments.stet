// Why one day's scheme can stand for another's.
part of amendments

// Whether no amendment begins on the next day.
pub spec fn is_unamended_after(amendments: [Amendment], day: Int) -> Bool {
  every each in amendments { epoch_day(each.from) != day + 1 }
}

pub proof fn quiet_day_keeps_scheme(original: Scheme, amendments: [Amendment], day: Int) {
  require is_unamended_after(amendments, day)
  claim scheme_by(original, amendments, day) == scheme_by(original, amendments, day + 1)

  prove begun_by(amendments, day) == begun_by(amendments, day + 1)
}
