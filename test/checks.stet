// What the scripts share. This has no main, so it isn't run as one.

internal fn check(what: Str, is_right: Bool) {
  if not is_right { panic("this doesn't hold: {what}") }
}
